// What's proved about the saved data. The spec functions restate NOTES.md's rules, and deliberately
// don't call the checks that run before each save.
part of state

spec fn State.strikes_of(self, member: Name) -> [Strike] {
  past = @histories.row(member) else return []
  past.strikes
}

pub spec fn State.is_against(self, member: Name, post: PostId) -> Bool {
  @posts.row(post)?.author == member
}

spec fn State.text_of(self, post: PostId, version: Version) -> Body? {
  if version == 1 { @posts.row(post)?.body } else { @edits.row((post, version))?.body }
}

spec fn State.last_version(self, post: PostId) -> Int { 1 + @edits.count_in(:under(post)) }

spec fn is_violation(case: Case?) -> Bool { case?.decision?.finding is some(:violation(_, _)) }

spec fn State.was_struck(self, post: PostId) -> Bool {
  any version: Version { is_violation(@cases.row((post, version))) }
}

// Whether the version was reported, and nobody has judged it or struck the post.
spec fn State.is_waiting(self, post: PostId, version: Version) -> Bool {
  @is_undecided(post, version) and not @was_struck(post)
}

spec fn State.is_undecided(self, post: PostId, version: Version) -> Bool {
  @cases.row((post, version)) is some(case) and case.decision is none
}

// Whether the version is waiting for that kind of ruling, and this moderator is impartial.
spec fn State.may_rule(self, moderator: Name, post: PostId, version: Version, mode: Mode) -> Bool {
  case = @cases.row((post, version)) else return false
  if moderator == case.member { return false }
  decision = case.decision else return mode is :reports and @is_waiting(post, version)
  mode is :appeals
    and case.appeal is not none
    and case.hearing is none
    and moderator != decision.moderator
}

spec fn State.may_appeal(self, member: Name, post: PostId) -> Bool {
  any version: Version {
    @cases.row((post, version)) is some(case)
      and case.member == member
      and is_violation(case)
      and case.appeal is none
  }
}

spec fn have_same_record(one: Case?, another: Case?) -> Bool {
  one?.member == another?.member
    and one?.reported == another?.reported
    and one?.decision == another?.decision
    and one?.appeal == another?.appeal
    and one?.hearing == another?.hearing
}

// Every post, edit and report is still there, just as it was sent.
spec fn State.keeps_evidence_of(self, earlier: State) -> Bool {
  keeps_posts = every id: PostId {
    earlier.posts.row(id) is none or @posts.row(id) == earlier.posts.row(id)
  }

  keeps_edits = every key: (PostId, Version) {
    earlier.edits.row(key) is none or @edits.row(key) == earlier.edits.row(key)
  }

  keeps_reports = every key: (PostId, Version, Name) {
    earlier.reports.row(key) is none or @reports.row(key) == earlier.reports.row(key)
  }

  keeps_posts and keeps_edits and keeps_reports
}

// Every case is still there, with any decision, appeal and hearing that it had.
spec fn State.keeps_rulings_of(self, earlier: State) -> Bool {
  every key: (PostId, Version) {
    if earlier.cases.row(key) is some(was) {
      @cases.row(key) is some(case)
        and case.member == was.member
        and (was.decision is none or case.decision == was.decision)
        and (was.appeal is none or case.appeal == was.appeal)
        and (was.hearing is none or case.hearing == was.hearing)
    }
  }
}

// A member's strikes stay just as they were, and in the same order, unless a new decision adds one
// at the end or a hearing takes one out.
spec fn State.keeps_strikes_of(self, earlier: State) -> Bool {
  every member: Name {
    @strikes_of(member) == earlier.strikes_of(member)
      or (any version: Version { @adds_strike(earlier, member, version) })
      or any post: PostId {
        @is_overturned(post)
          and @strikes_of(member) == history.others(earlier.strikes_of(member), post)
      }
  }
}

// The new strike has its decision's rule and time, and earns the penalty that the case records.
spec fn State.adds_strike(self, earlier: State, member: Name, version: Version) -> Bool {
  strike = @strikes_of(member).last() else return false
  decision = @cases.row((strike.post, version))?.decision else return false
  :violation(rule, imposed) = decision.finding else return false
  earlier.cases.row((strike.post, version))?.decision is none
    and @strikes_of(member) == earlier.strikes_of(member) + [strike]
    and strike.is_for(strike.post, rule, decision.at)
    and imposed == history.penalty_earned(earlier.strikes_of(member), strike)
}

spec fn State.is_overturned(self, post: PostId) -> Bool {
  any version: Version { @cases.row((post, version))?.hearing?.is_overturned == true }
}

// A Case keeps its own member from ruling on it, so that member has to be the post's author.
spec fn State.cases_name_authors(self) -> Bool {
  every post: PostId, version: Version {
    if @cases.row((post, version)) is some(case) { @posts.row(post)?.author == case.member }
  }
}

// A post's author has one strike for it if a version broke a rule and that wasn't overturned. There
// are no other strikes, and no second version is ever found to have broken a rule.
spec fn State.strikes_match_cases(self) -> Bool {
  @strikes_each_post_once() and every member: Name, post: PostId {
    @strike_count(member, post) == @strikes_due(member, post)
  }
}

spec fn State.strikes_each_post_once(self) -> Bool {
  every post: PostId, one: Version, another: Version {
    if is_violation(@cases.row((post, one))) and is_violation(@cases.row((post, another))) {
      one == another
    }
  }
}

spec fn State.strike_count(self, member: Name, post: PostId) -> Int {
  @strikes_of(member).count(strike => strike.post == post)
}

spec fn State.strikes_due(self, member: Name, post: PostId) -> Int {
  is_due = any version: Version { earns_strike(@cases.row((post, version)), member) }
  if is_due { 1 } else { 0 }
}

spec fn earns_strike(case: Case?, member: Name) -> Bool {
  case?.member == member and is_violation(case) and case?.hearing?.is_overturned != true
}

// A new decision is always on a version that was waiting for one.
spec fn State.judges_only_waiting(self, earlier: State) -> Bool {
  every post: PostId, version: Version {
    @cases.row((post, version))?.decision == earlier.cases.row((post, version))?.decision
      or earlier.is_waiting(post, version)
  }
}

spec fn State.reports_have_cases(self) -> Bool {
  every post: PostId, version: Version, reporter: Name {
    @reports.row((post, version, reporter)) is none or @cases.row((post, version)) is not none
  }
}

// A post's edits are numbered from 2 with no gaps, and each case is about a text that was saved.
spec fn State.versions_have_texts(self) -> Bool {
  every post: PostId, version: Version {
    (@edits.row((post, version)) is not none) == (2 <= version <= @last_version(post))
      and (@cases.row((post, version)) is none or @text_of(post, version) is not none)
  }
}

spec fn State.queues_longest_waiting(self) -> Bool {
  every post: PostId { @is_queued_by_longest_wait(post) }
}

// A post with any waiting version is in the queue of reports once, by one that has waited longest.
spec fn State.is_queued_by_longest_wait(self, post: PostId) -> Bool {
  @is_queued_at_most_once(post)
    and (every version: Version {
      if @is_queued(post, version) {
        @is_oldest_undecided(post, version) and not @was_struck(post)
      }
    })
    and if (any version: Version { @is_waiting(post, version) }) {
      any version: Version { @is_queued(post, version) }
    }
}

spec fn State.is_queued_at_most_once(self, post: PostId) -> Bool {
  every one: Version, another: Version {
    if @is_queued(post, one) and @is_queued(post, another) { one == another }
  }
}

spec fn State.is_queued(self, post: PostId, version: Version) -> Bool {
  @is_undecided(post, version) and @cases.row((post, version))?.is_queued == true
}

spec fn State.is_oldest_undecided(self, post: PostId, version: Version) -> Bool {
  oldest = @cases.row((post, version)) else return false
  oldest.decision is none and every other: Version {
    if @cases.row((post, other)) is some(case) and case.decision is none {
      oldest.reported <= case.reported
    }
  }
}

// Whether that version has a new decision or hearing, and no other case's record has changed.
spec fn State.rules_only_on(self, earlier: State, post: PostId, version: Version) -> Bool {
  before = earlier.cases.row((post, version)) else return false
  after = @cases.row((post, version)) else return false
  after.member == before.member
    and after.decision is not none
    and (before.decision is none or after.decision == before.decision)
    and every id: PostId, other: Version {
      if id != post {
        @cases.row((id, other)) == earlier.cases.row((id, other))
      } else if other != version {
        have_same_record(@cases.row((id, other)), earlier.cases.row((id, other)))
      }
    }
}

proof fn other_posts_keep_their_places(before: State, after: State, post: PostId) {
  require every id: PostId, version: Version {
    id == post or after.cases.row((id, version)) == before.cases.row((id, version))
  }

  claim if before.queues_longest_waiting() and after.is_queued_by_longest_wait(post) {
    after.queues_longest_waiting()
  }

  prove every id: PostId { id == post or after.was_struck(id) == before.was_struck(id) }
}

proof fn a_ruling_keeps_other_dues(before: State, after: State, post: PostId, version: Version) {
  require after.rules_only_on(before, post, version)
  claim every member: Name, id: PostId {
    if id != post or before.cases.row((post, version))?.member != member {
      after.strikes_due(member, id) == before.strikes_due(member, id)
    }
  }
}

// Until its own version is judged or the post is struck, anyone but the author can rule on a
// report.
pub proof fn a_report_waits_to_be_judged(
  state: State,
  post: PostId,
  version: Version,
  reporter: Name,
  moderator: Name,
) {
  require state.cases_name_authors(), state.reports_have_cases()
  require state.reports.row((post, version, reporter)) is not none
  claim state.may_rule(moderator, post, version, :reports)
    or state.is_against(moderator, post)
    or state.cases.row((post, version))?.decision is not none
    or state.was_struck(post)
}

// A member can't stall a ruling by editing or reporting a post, whether it's this one or another.
pub fn a_preview_outlasts_edits_and_reports(
  edit state: State,
  ruling: Ruling,
  command: Command,
  now: Moment,
) -> Bool fails nothing {
  claim result

  if command is not :add_edit(_, _) | :report(_, _, _, _) { return true }
  Ruling { moderator, post, version, verdict } = ruling
  before = state.preview(moderator, post, version, verdict, now) catch _ { return true }
  state.carry_out(command, now) catch _ { return true }
  after = state.preview(moderator, post, version, verdict, now) catch _ { return false }
  after == before
}

pub proof fn a_new_state_follows_the_rules() {
  claim State {}.cases_name_authors()
  claim State {}.strikes_match_cases()
  claim State {}.reports_have_cases()
  claim State {}.versions_have_texts()
  claim State {}.queues_longest_waiting()
}
