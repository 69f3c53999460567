// A case is everything that's decided about one reported post, however many people report it.
import server/store
import ./fields { Name }
import ./refusal { Refusal }

pub type Case {
  pub readonly member: Name,  // the post's author
  pub readonly reported: Moment,
}

pub Case is store.Row

pub fn Case.new(member: Name, now: Moment) -> Case { Case { member, reported: now } }

// Why this moderator mustn't rule on the case, if there's a reason.
pub fn Case.conflict(self, moderator: Name) -> Refusal? {
  if moderator == @member { :own_post } else { none }
}
