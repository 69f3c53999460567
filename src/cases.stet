// A case is everything that's decided about one reported post, however many people report it.
// Other modules can't write its fields, and each method makes its own checks.
import server/store
import ./fields { Name }
import ./policy { Penalty, Rule }
import ./refusal { Refusal }

// `imposed` is the penalty as it was confirmed, which is kept for the record.
pub type Finding = no_violation | violation(rule: Rule, imposed: Penalty)

pub data Decision { moderator: Name, finding: Finding, at: Moment }

pub type Case {
  pub readonly member: Name,  // the post's author
  pub readonly reported: Moment,
  pub readonly decision: Decision? = none,
}

pub Case is store.Row, Equal

pub fn Case.new(member: Name, now: Moment) -> Case { Case { member, reported: now } }

// Why this moderator can't rule on the case, if there's a reason.
pub fn Case.obstacle(self, moderator: Name) -> Refusal? {
  if @decision is not none { return :not_waiting }
  if moderator == @member { :own_post } else { none }
}

pub fn Case.decide(edit self, moderator: Name, finding: Finding, now: Moment) {
  if @obstacle(moderator) is some(obstacle) { fail obstacle }
  @decision = Decision { moderator, finding, at: now }
}
