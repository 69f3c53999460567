// A case is everything that's decided about one reported post, however many people report it.
// Other modules can't write its fields, and each method makes its own checks.
import server/store
import ./fields { Name, Reason }
import ./policy { Penalty, Rule }
import ./refusal { Refusal }

// `imposed` is the penalty as it was confirmed, which is kept for the record.
pub type Finding = no_violation | violation(rule: Rule, imposed: Penalty)

pub data Decision { moderator: Name, finding: Finding, at: Moment }
pub data Appeal { reason: Reason, at: Moment }

pub type Stage = reported | dismissed | struck | appealed

pub type Case {
  pub readonly member: Name,  // the post's author
  pub readonly reported: Moment,
  pub readonly decision: Decision? = none,
  pub readonly appeal: Appeal? = none,
}

pub Case is store.Row, Equal

pub fn Case.new(member: Name, now: Moment) -> Case { Case { member, reported: now } }

pub fn Case.stage(self) -> Stage {
  decision = @decision else return :reported
  if decision.finding is :no_violation { return :dismissed }
  if @appeal is none { :struck } else { :appealed }
}

// Why this moderator can't rule on the case, if there's a reason.
pub fn Case.obstacle(self, moderator: Name) -> Refusal? {
  if @decision is not none { return :not_waiting }
  if moderator == @member { :own_post } else { none }
}

pub fn Case.decide(edit self, moderator: Name, finding: Finding, now: Moment) {
  if @obstacle(moderator) is some(obstacle) { fail obstacle }
  @decision = Decision { moderator, finding, at: now }
}

pub fn Case.add_appeal(edit self, member: Name, reason: Reason, now: Moment) {
  if member != @member or @stage() is :reported | :dismissed { fail Refusal.no_strike }
  if @appeal is not none { fail Refusal.appealed }
  @appeal = Appeal { reason, at: now }
}
