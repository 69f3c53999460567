// A case is everything that's decided about one version of a post, however many people report it.
// Other modules can't write its record, and each method makes its own checks.
import server/store
import ./fields { Name, Reason }
import ./policy { Penalty, Rule }
import ./refusal { Refusal }

// `imposed` is the penalty as it was confirmed, which is kept for the record.
pub type Finding = no_violation | violation(rule: Rule, imposed: Penalty)

// `position` is how many of the post's other versions had been judged. Times can tie or go back.
pub data Decision { moderator: Name, finding: Finding, at: Moment, position: Int = 0 }

pub data Appeal { reason: Reason, at: Moment }
pub data Hearing { moderator: Name, is_overturned: Bool, at: Moment }

pub type Stage = reported | dismissed | struck | appealed | upheld | overturned

// Which of the two queues a moderator is working through.
pub type Mode = reports | appeals

pub type Case {
  pub readonly member: Name,  // the post's author
  pub readonly reported: Moment,
  pub readonly decision: Decision? = none,
  pub readonly appeal: Appeal? = none,
  pub readonly hearing: Hearing? = none,

  // Whether this version stands for its post in the queue of reports, while it has no decision.
  // Cases that were saved before posts could be edited read as true.
  pub is_queued: Bool = true,
}
  // Nobody rules on their own post.
  claim if @decision is some(decision) { decision.moderator != @member }
  claim if @hearing is some(hearing) { hearing.moderator != @member }

  // Nobody hears an appeal against their own decision.
  claim if @hearing is some(hearing) {
    @decision is some(decision) and hearing.moderator != decision.moderator
  }

  // Only a strike is appealed, and only an appeal is heard.
  claim if @appeal is not none {
    @decision is some(decision) and decision.finding is not :no_violation
  }
  claim if @hearing is not none { @appeal is not none }

pub Case is store.Row, Equal

pub fn Case.new(member: Name, now: Moment) -> Case { Case { member, reported: now } }

pub fn Case.stage(self) -> Stage {
  claim (result is :reported) == (@decision is none)
  claim (result is :dismissed) == (@decision?.finding is some(:no_violation))
  claim (result is :appealed) == (@appeal is not none and @hearing is none)
  claim (result is :upheld) == (@hearing?.is_overturned == false)
  claim (result is :overturned) == (@hearing?.is_overturned == true)

  decision = @decision else return :reported
  if decision.finding is :no_violation { return :dismissed }
  if @appeal is none { return :struck }
  hearing = @hearing else return :appealed
  if hearing.is_overturned { :overturned } else { :upheld }
}

// This stays true if the strike is overturned.
pub fn Case.was_struck(self) -> Bool { @decision?.finding is some(:violation(_, _)) }

// Whether this is the same case as `earlier`, with nothing in its record changed or taken out.
pub fn Case.continues(self, earlier: Case) -> Bool {
  @member == earlier.member
    and @reported == earlier.reported
    and (earlier.decision is none or @decision == earlier.decision)
    and (earlier.appeal is none or @appeal == earlier.appeal)
    and (earlier.hearing is none or @hearing == earlier.hearing)
}

// When the case began to need that kind of ruling, or none if it doesn't need one. A strike on
// another version also ends the wait, which is for the State to check.
pub fn Case.waiting_since(self, mode: Mode) -> Moment? {
  match mode {
    :reports => if @decision is none { @reported } else { none }
    :appeals => if @hearing is none { @appeal?.at } else { none }
  }
}

// Why this moderator can't rule on the case, if there's a reason.
pub fn Case.obstacle(self, moderator: Name, mode: Mode) -> Refusal? {
  if @waiting_since(mode) is none { return :not_waiting }
  if moderator == @member { return :own_post }
  if @decision is some(decision) and decision.moderator == moderator { return :own_decision }
  none
}

pub fn Case.decide(edit self, moderator: Name, finding: Finding, position: Int, now: Moment) {
  claim succeeds == (old @stage() is :reported and moderator != @member)

  if @obstacle(moderator, :reports) is some(obstacle) { fail obstacle }
  @decision = Decision { moderator, finding, at: now, position }
}

pub fn Case.add_appeal(edit self, member: Name, reason: Reason, now: Moment) {
  if member != @member or @stage() is :reported | :dismissed { fail Refusal.no_strike }
  if @appeal is not none { fail Refusal.appealed }
  @appeal = Appeal { reason, at: now }
}

pub fn Case.hear(edit self, moderator: Name, is_overturned: Bool, now: Moment) {
  claim succeeds
    == (old @stage() is :appealed and moderator != @member and @decision?.moderator != moderator)

  if @obstacle(moderator, :appeals) is some(obstacle) { fail obstacle }
  @hearing = Hearing { moderator, is_overturned, at: now }
}
