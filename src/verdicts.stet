// What a moderator can say about a case, and what that would do to the member.
import ./cases { Case, Decision, Hearing, Mode }
import ./fields { Name, PostId, Version }
import ./history { History, Revision, Standing, Strike, penalty_after }
import ./policy { Penalty, Rule }

pub type Verdict = strike(Rule) | dismiss | overturn | uphold

pub type Outcome =
  | struck(rule: Rule, earlier_points: Int, penalty: Penalty)
  | dismissed
  | overturned(revisions: List<Revision>, before: Standing, after: Standing)
  | upheld

// All that a moderator is shown before they confirm. It was TAKE that showed them the version.
pub data Preview {
  post: PostId,
  version: Version,
  member: Name,
  verdict: Verdict,
  outcome: Outcome,
}

pub fn Verdict.mode(self) -> Mode {
  claim (result is :appeals) == (self is :overturn | :uphold)

  match self {
    :strike(_) | :dismiss => :reports
    :overturn | :uphold => :appeals
  }
}

pub fn Verdict.outcome(self, post: PostId, past: History, now: Moment) -> Outcome {
  match self {
    :strike(rule) =>
      :struck(rule, past.points(now), penalty_after(past.strikes, Strike(post, rule, now)))
    :dismiss => :dismissed
    :overturn => :overturned(
      past.revisions_without(post),
      past.standing(now),
      past.without(post).standing(now),
    )
    :uphold => :upheld
  }
}

// Whether all that the moderator was shown is true of this change to the member's strikes, and is
// what their verdict calls for.
pub spec fn Preview.describes(self, before: [Strike], after: [Strike], now: Moment) -> Bool {
  match @outcome {
    :struck(rule, earlier_points, penalty) => @verdict == :strike(rule)
      and after.last() is some(strike)
      and after == before + [strike]
      and strike.is_for(@post, rule, now)
      and earlier_points == history.counted_points(before, now)
      and penalty == history.penalty_earned(before, strike)
    :dismissed => @verdict is :dismiss and after == before
    :overturned(revisions, old_standing, new_standing) => @verdict is :overturn
      and after == history.others(before, @post)
      and revisions == history.revisions_due(before, @post)
      and old_standing.follows_from(before, now)
      and new_standing.follows_from(after, now)
    :upheld => @verdict is :uphold and after == before
  }
}

// Whether the case gained a record of what this moderator was shown, in their name, and no more.
pub spec fn Preview.is_recorded(
  self,
  before: Case,
  after: Case,
  moderator: Name,
  now: Moment,
) -> Bool {
  position = after.decision?.position else return false
  (decision, hearing) = match @outcome {
    :struck(rule, _, penalty) => (
      some(Decision { moderator, finding: :violation(rule, penalty), at: now, position }),
      before.hearing,
    )
    :dismissed =>
      (some(Decision { moderator, finding: :no_violation, at: now, position }), before.hearing)
    :overturned(_, _, _) =>
      (before.decision, some(Hearing { moderator, is_overturned: true, at: now }))
    :upheld => (before.decision, some(Hearing { moderator, is_overturned: false, at: now }))
  }

  after.member == @member
    and after.decision == decision
    and after.appeal == before.appeal
    and after.hearing == hearing
}
