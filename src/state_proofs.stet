// What's proved about the saved data. The spec functions restate NOTES.md's rules, and deliberately
// don't call the checks that run before each save.
part of state

spec fn State.strikes_of(self, member: Name) -> [Strike] {
  past = @histories.row(member) else return []
  past.strikes
}

// Whether the case is waiting for that kind of verdict, and this moderator is impartial.
spec fn State.may_rule(self, moderator: Name, post: PostId, verdict: Verdict) -> Bool {
  case = @cases.row(post) else return false
  if moderator == case.member { return false }
  decision = case.decision else return verdict is :strike(_) | :dismiss
  verdict is :overturn | :uphold
    and case.appeal is not none
    and case.hearing is none
    and moderator != decision.moderator
}

// Every case is still there, with any decision, appeal and hearing that it had.
spec fn State.keeps_rulings_of(self, earlier: State) -> Bool {
  every post: PostId {
    if earlier.cases.row(post) is some(was) {
      @cases.row(post) is some(case)
        and case.member == was.member
        and (was.decision is none or case.decision == was.decision)
        and (was.appeal is none or case.appeal == was.appeal)
        and (was.hearing is none or case.hearing == was.hearing)
    }
  }
}

// A post's author has one strike for it if it broke a rule and that wasn't overturned. There are no
// other strikes.
spec fn State.strikes_match_cases(self) -> Bool {
  every member: Name, post: PostId { @strike_count(member, post) == @strikes_due(member, post) }
}

spec fn State.strike_count(self, member: Name, post: PostId) -> Int {
  past = @histories.row(member) else return 0
  past.strikes.count(strike => strike.post == post)
}

spec fn State.strikes_due(self, member: Name, post: PostId) -> Int {
  case = @cases.row(post) else return 0
  if case.member == member and case.stage() is :struck | :appealed | :upheld { 1 } else { 0 }
}

pub proof fn strikes_match_cases_at_first() { claim State {}.strikes_match_cases() }
