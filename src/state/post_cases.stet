// A post has a case for each version that was reported. This says what they add up to.
part of state

pub fn State.is_reported(self, post: PostId) -> Bool {
  claim result == any version: Version { @cases.row((post, version)) is not none }

  @cases.count_under(post) > 0
}

pub fn State.case(self, post: PostId, version: Version) -> Case {
  @cases.get((post, version)) else fail Refusal.no_case
}

fn State.struck_version(self, post: PostId) -> Version? {
  claim every version: Version {
    (result == version) == is_violation(@cases.row((post, version)))
  }

  @cases.find(it => it.struck, post).map(((key, _)) => key.1)
}

// They're in the order that they were confirmed.
pub fn State.decided_cases(self, post: PostId) -> List<(Version, Case)> {
  decided = @cases.all_with_key(it => it.decided, post).map(row => (row.key().1, row.value()))
  decided.sorted_by(((_, case)) => case.decision?.position else panic("it came from this index"))
}

pub fn State.stage(self, post: PostId) -> Stage {
  claim (succeeds and result is :reported) == any version: Version { @is_waiting(post, version) }
  claim (succeeds and result is :overturned) == @is_overturned(post)

  if not @is_reported(post) { fail Refusal.no_case }
  if @struck_version(post) is some(version) { return @case(post, version).stage() }
  if @lowest_undecided(post) is none { :dismissed } else { :reported }
}

// Returns the lowest `count` of the versions that wait for a verdict on their reports.
pub fn State.waiting_versions(self, post: PostId, count: Size) -> List<Version> {
  if @struck_version(post) is not none { return [] }
  @cases.all_with_key(it => it.undecided, post).limit(count).keys().map(key => key.1)
}

pub fn State.waiting_count(self, post: PostId, besides: Version) -> Int {
  if @struck_version(post) is not none { return 0 }
  count = @cases.count_by(it => it.undecided, post)
  if @cases.get((post, besides)) is some(case) and case.decision is none {
    count - 1
  } else {
    count
  }
}

fn State.lowest_undecided(self, post: PostId) -> Version? {
  claim if result is some(lowest) { @is_undecided(post, lowest) }
  claim every version: Version {
    if @is_undecided(post, version) { result is some(lowest) and lowest <= version }
  }

  [(_, version)] = @cases.all_with_key(it => it.undecided, post).limit(1).keys() else return none
  version
}
