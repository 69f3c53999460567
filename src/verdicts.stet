// What a moderator can say about a case, and what that would do to the member.
import ./cases { Mode }
import ./fields { Name, PostId }
import ./history { History, Revision, Standing, Strike, penalty_after }
import ./policy { Penalty, Rule }

pub type Verdict = strike(Rule) | dismiss | overturn | uphold

pub type Outcome =
  | struck(rule: Rule, earlier_points: Int, penalty: Penalty)
  | dismissed
  | overturned(revisions: List<Revision>, before: Standing, after: Standing)
  | upheld

// All that a moderator is shown before they confirm.
pub data Preview { post: PostId, member: Name, verdict: Verdict, outcome: Outcome }

pub fn Verdict.mode(self) -> Mode {
  match self {
    :strike(_) | :dismiss => :reports
    :overturn | :uphold => :appeals
  }
}

pub fn Verdict.outcome(self, post: PostId, past: History, now: Moment) -> Outcome {
  match self {
    :strike(rule) =>
      :struck(rule, past.points(now), penalty_after(past.strikes, Strike(post, rule, now)))
    :dismiss => :dismissed
    :overturn => :overturned(
      past.revisions_without(post),
      past.standing(now),
      past.without(post).standing(now),
    )
    :uphold => :upheld
  }
}

// Whether the member's history changed in just the way that the moderator was shown.
pub spec fn Preview.describes(self, before: History, after: History, now: Moment) -> Bool {
  match @outcome {
    :struck(rule, _, penalty) => after.strikes == before.strikes + [Strike(@post, rule, now)]
      and penalty == penalty_after(before.strikes, Strike(@post, rule, now))
    :overturned(_, _, standing) =>
      after == before.without(@post) and after.standing(now) == standing
    :dismissed | :upheld => after == before
  }
}
