// The two queues, and how a moderator takes a case from one.
part of state

// ## A post's place in the queue of reports

// The version that has waited longest stands for the post. This walks the post's cases, since an
// index by time would take memory for every case that waits.
fn State.requeue(edit self, post: PostId) {
  claim identical(self, State { ..old self, cases: @cases })
  claim every id: PostId, version: Version {
    if id == post {
      have_same_record(@cases.row((id, version)), (old self).cases.row((id, version)))
    } else {
      @cases.row((id, version)) == (old self).cases.row((id, version))
    }
  }

  claim if (old self).is_queued_at_most_once(post) { @is_queued_by_longest_wait(post) }

  if @queued_version(post) is some(queued) {
    _ = @cases.update((post, queued), case => { case.is_queued = false })
  }

  if @has_waiting_version(post) and @oldest_undecided(post) is some(oldest) {
    _ = @cases.update((post, oldest), case => { case.is_queued = true })
  }
}

fn State.queued_version(self, post: PostId) -> Version? {
  claim if result is some(queued) { @is_queued(post, queued) }
  claim if result is none {
    every version: Version { not @is_queued(post, version) }
  }

  for row in @cases.all().under(post) {
    if row.read(case => case.is_queued and case.decision is none) { return row.key().1 }
  }

  none
}

fn State.oldest_undecided(self, post: PostId) -> Version? {
  claim if result is some(oldest) { @is_oldest_undecided(post, oldest) }
  claim if result is none {
    every version: Version { not @is_undecided(post, version) }
  }

  var oldest: (Version, Moment)? = none
  for row in @cases.all().under(post) {
    invariant if oldest is some((version, earliest)) {
      @is_undecided(post, version) and @cases.row((post, version))?.reported == earliest
    }

    invariant every version: Version {
      if @cases.row((post, version)) is some(case)
          and case.decision is none
          and not _rest.rows_left().has((post, version)) {
        oldest is some((_, earliest)) and earliest <= case.reported
      }
    }

    since = row.read(case => case.waiting_since(:reports)) else continue
    if oldest is some((_, earliest)) and earliest <= since { continue }
    oldest = (row.key().1, since)
  }

  oldest.map(((version, _)) => version)
}

// ## What a moderator would get next

// `version` is the one that TAKE would give, which needn't be the one that has waited longest.
pub data Waiting { post: PostId, version: Version, member: Name, since: Moment }

// Returns up to `count` of the posts that this moderator could take, longest waiting first.
pub fn State.waiting_for(
  self,
  moderator: Name,
  mode: Mode,
  count: Size,
  now: Moment,
) -> List<Waiting> {
  var found = List<Waiting>()
  for row in @cases.all_by(it => it.waiting).under(mode.name) {
    if found.size == count { break }
    (post, queued) = row.key()
    if @taking_obstacle(moderator, mode, post, queued, now) is not none { continue }

    case = row.value()
    since = case.waiting_since(mode) else panic("it came from this queue")
    version = @next_version(mode, post) else panic("a post in a queue has a waiting version")
    found.push(Waiting { post, version, member: case.member, since })
  }

  found
}

// The lowest version that waits for a verdict, or the one that an appeal would be about.
fn State.next_version(self, mode: Mode, post: PostId) -> Version? {
  match mode {
    :reports => @lowest_waiting(post)
    :appeals => @struck_version(post)
  }
}

// The version that a moderator gets if they don't name one.
pub fn State.version_to_take(self, mode: Mode, post: PostId) -> Version {
  claim every moderator: Name, version: Version {
    if @may_rule(moderator, post, version, mode) {
      succeeds
        and if mode is :reports {
          @is_waiting(post, result) and result <= version
        } else {
          result == version
        }
    }
  }

  if @next_version(mode, post) is some(version) { return version }
  fail if @is_reported(post) { Refusal.not_waiting } else { Refusal.no_case }
}

// A moderator who already has a post, as after a lost connection, carries on with that one.
pub fn State.next_post(self, moderator: Name, mode: Mode, now: Moment) -> PostId {
  if @holds.held_by(moderator) is some(held)
      and @next_version(mode, held) is some(version)
      and @taking_obstacle(moderator, mode, held, version, now) is none {
    return held
  }

  [first] = @waiting_for(moderator, mode, 1, now) else fail Refusal.queue_empty
  first.post
}

// ## Taking a case

// Why this moderator can't take the version, if there's a reason.
fn State.taking_obstacle(
  self,
  moderator: Name,
  mode: Mode,
  post: PostId,
  version: Version,
  now: Moment,
) -> Refusal? {
  if @ruling_obstacle(moderator, mode, post, version) is some(obstacle) { return obstacle }
  if @holds.is_free_for(moderator, post, now) { none } else { :held }
}

pub fn State.take_case(
  edit self,
  moderator: Name,
  mode: Mode,
  post: PostId,
  version: Version,
  now: Moment,
) {
  claim succeeds
    == ((old self).may_rule(moderator, post, version, mode)
      and old @holds.is_free_for(moderator, post, now))
  claim if succeeds { @holds.holder_of(post) == moderator }

  if @taking_obstacle(moderator, mode, post, version, now) is some(obstacle) { fail obstacle }
  @holds.give(moderator, post, now)
}

pub fn State.release_case(edit self, moderator: Name) { @holds.release(moderator) }
