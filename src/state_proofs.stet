// What's proved about the saved data. The spec functions restate NOTES.md's rules, and deliberately
// don't call the checks that run before each save.
part of state

spec fn State.strikes_of(self, member: Name) -> [Strike] {
  past = @histories.row(member) else return []
  past.strikes
}

pub spec fn State.is_against(self, member: Name, post: PostId) -> Bool {
  @cases.row(post)?.member == member
}

// Whether the case is waiting in that queue, and this moderator is impartial.
spec fn State.may_rule(self, moderator: Name, post: PostId, mode: Mode) -> Bool {
  case = @cases.row(post) else return false
  if moderator == case.member { return false }
  decision = case.decision else return mode is :reports
  mode is :appeals
    and case.appeal is not none
    and case.hearing is none
    and moderator != decision.moderator
}

spec fn State.may_appeal(self, member: Name, post: PostId) -> Bool {
  case = @cases.row(post) else return false
  case.member == member and case.decision?.finding is some(:violation(_, _)) and case.appeal is none
}

// Every post and report is still there, just as it was sent.
spec fn State.keeps_evidence_of(self, earlier: State) -> Bool {
  keeps_posts = every id: PostId {
    earlier.posts.row(id) is none or @posts.row(id) == earlier.posts.row(id)
  }

  keeps_reports = every key: (PostId, Version, Name) {
    earlier.reports.row(key) is none or @reports.row(key) == earlier.reports.row(key)
  }

  keeps_posts and keeps_reports
}

// Every case is still there, with any decision, appeal and hearing that it had.
spec fn State.keeps_rulings_of(self, earlier: State) -> Bool {
  every post: PostId {
    if earlier.cases.row(post) is some(was) {
      @cases.row(post) is some(case)
        and case.member == was.member
        and (was.decision is none or case.decision == was.decision)
        and (was.appeal is none or case.appeal == was.appeal)
        and (was.hearing is none or case.hearing == was.hearing)
    }
  }
}

// A member's strikes stay just as they were, and in the same order, unless a new decision adds one
// at the end or a hearing takes one out.
spec fn State.keeps_strikes_of(self, earlier: State) -> Bool {
  every member: Name {
    @strikes_of(member) == earlier.strikes_of(member)
      or @adds_strike(earlier, member)
      or any post: PostId {
        @is_overturned(post)
          and @strikes_of(member) == history.others(earlier.strikes_of(member), post)
      }
  }
}

// The new strike has its decision's rule and time, and earns the penalty that the case records.
spec fn State.adds_strike(self, earlier: State, member: Name) -> Bool {
  strike = @strikes_of(member).last() else return false
  decision = @cases.row(strike.post)?.decision else return false
  :violation(rule, imposed) = decision.finding else return false
  earlier.cases.row(strike.post)?.decision is none
    and @strikes_of(member) == earlier.strikes_of(member) + [strike]
    and strike.is_for(strike.post, rule, decision.at)
    and imposed == history.penalty_earned(earlier.strikes_of(member), strike)
}

spec fn State.is_overturned(self, post: PostId) -> Bool {
  @cases.row(post)?.hearing is some(hearing) and hearing.is_overturned
}

// A Case keeps its own member from ruling on it, so that member has to be the post's author.
spec fn State.cases_name_authors(self) -> Bool {
  every post: PostId {
    if @cases.row(post) is some(case) { @posts.row(post)?.author == case.member }
  }
}

// A post's author has one strike for it if it broke a rule and that wasn't overturned. There are no
// other strikes.
spec fn State.strikes_match_cases(self) -> Bool {
  every member: Name, post: PostId { @strike_count(member, post) == @strikes_due(member, post) }
}

spec fn State.strike_count(self, member: Name, post: PostId) -> Int {
  @strikes_of(member).count(strike => strike.post == post)
}

spec fn State.strikes_due(self, member: Name, post: PostId) -> Int {
  case = @cases.row(post) else return 0
  is_violation = case.decision?.finding is some(:violation(_, _))
  if case.member == member and is_violation and not @is_overturned(post) { 1 } else { 0 }
}

pub proof fn a_new_state_follows_the_rules() {
  claim State {}.cases_name_authors()
  claim State {}.strikes_match_cases()
}
