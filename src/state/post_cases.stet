// A post has a case for each version that was reported. This says what they add up to.
part of state

pub fn State.is_reported(self, post: PostId) -> Bool {
  claim result == any version: Version { @cases.row((post, version)) is not none }

  @cases.count_under(post) > 0
}

pub fn State.case(self, post: PostId, version: Version) -> Case {
  @cases.get((post, version)) else fail Refusal.no_case
}

fn State.struck_version(self, post: PostId) -> Version? {
  claim every version: Version {
    (result == version) == is_violation(@cases.row((post, version)))
  }

  @cases.find(it => it.struck, post).map(((key, _)) => key.1)
}

// They're in the order that they were confirmed.
pub fn State.decided_cases(self, post: PostId) -> List<(Version, Case)> {
  decided = @cases.all_with_key(it => it.decided, post).map(row => (row.key().1, row.value()))
  decided.sorted_by(((_, case)) => case.decision?.position else panic("it came from this index"))
}

pub fn State.stage(self, post: PostId) -> Stage {
  claim (succeeds and result is :reported) == any version: Version { @is_waiting(post, version) }
  claim (succeeds and result is :overturned) == @is_overturned(post)

  if not @is_reported(post) { fail Refusal.no_case }
  if @struck_version(post) is some(version) { return @case(post, version).stage() }
  if @has_waiting_version(post) { :reported } else { :dismissed }
}

// ## Which versions wait

// A version waits if it's undecided and its post was never struck. Ask this, or one of the
// functions below, in place of working that out again.
fn State.awaits_verdict(self, post: PostId, decision: Decision?) -> Bool {
  decision is none and @struck_version(post) is none
}

fn State.lowest_waiting(self, post: PostId) -> Version? {
  claim if result is some(lowest) { @is_waiting(post, lowest) }
  claim every version: Version {
    if @is_waiting(post, version) { result is some(lowest) and lowest <= version }
  }

  [(_, version)] = @cases.all_with_key(it => it.undecided, post).limit(1).keys() else return none
  if @awaits_verdict(post, decision: none) { version } else { none }
}

// If any of a post's versions waits, all its undecided ones do.
fn State.has_waiting_version(self, post: PostId) -> Bool { @lowest_waiting(post) is not none }

// Returns the lowest `count` of the versions that wait.
pub fn State.waiting_versions(self, post: PostId, count: Size) -> List<Version> {
  if not @has_waiting_version(post) { return [] }
  @cases.all_with_key(it => it.undecided, post).limit(count).keys().map(key => key.1)
}

pub fn State.waiting_count(self, post: PostId, besides: Version) -> Int {
  if not @has_waiting_version(post) { return 0 }
  count = @cases.count_by(it => it.undecided, post)
  is_counted = @cases.get((post, besides)) is some(case) and @awaits_verdict(post, case.decision)
  if is_counted { count - 1 } else { count }
}
