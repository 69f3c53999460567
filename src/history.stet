// A member's strikes, and what follows from them. Penalties and standing are never saved. They're
// replayed from the strikes, so they can't disagree with them.
part history_proofs

import ./fields { PostId }
import ./policy { Penalty, Points, Rule }

const day = 24h

pub data Strike { post: PostId, rule: Rule, points: Points, given: Moment, expires: Moment }

// The strikes are in the order that they were confirmed. Expired ones stay, since they counted
// toward the penalties that followed them.
pub data History { strikes: List<Strike> = [] }

pub data Standing { points: Int, suspended_until: Moment? }

pub fn Strike.new(post: PostId, rule: Rule, now: Moment) -> Strike {
  claim result.is_for(post, rule, now)

  Strike { post, rule, points: rule.points, given: now, expires: now + day * rule.days }
}

pub fn Strike.has_expired(self, now: Moment) -> Bool { now >= @expires }

fn unexpired_points(strikes: [Strike], now: Moment) -> Int {
  claim result == counted_points(strikes, now)

  strikes.sum(strike => if strike.has_expired(now) { 0 } else { strike.points })
}

// The penalty that a strike earns if it comes after these ones.
pub fn penalty_after(earlier: [Strike], strike: Strike) -> Penalty {
  claim result.days_suspended() == days_earned(earlier, strike)
  claim result == penalty_earned(earlier, strike)

  policy.ladder(unexpired_points(earlier, strike.given) + strike.points)
}

// The penalty for the strike at this position.
pub fn History.penalty(self, at: Size) -> Penalty {
  require at < @strikes.size

  penalty_after(@strikes[..at], @strikes[at])
}

pub fn History.plus(self, strike: Strike) -> History { History { strikes: @strikes + [strike] } }

pub fn History.points(self, now: Moment) -> Int { unexpired_points(@strikes, now) }

// Each suspension starts when its strike is given, so those that overlap are served together.
pub fn History.standing(self, now: Moment) -> Standing {
  claim result.follows_from(@strikes, now)

  var free_from = now
  for at, strike in @strikes {
    invariant free_from == free_from_time(@strikes[..at], now)

    if @penalty(at) is :suspension(days) { free_from = max(free_from, strike.given + day * days) }
  }

  Standing { points: @points(now), suspended_until: if free_from > now { free_from } else { none } }
}

// ## Overturning a strike

// How the penalty for a post changes when an earlier strike is overturned.
pub data Revision { post: PostId, before: Penalty, after: Penalty }

pub fn History.without(self, post: PostId) -> History {
  claim result.strikes == others(@strikes, post)

  History { strikes: @strikes.filter(strike => strike.post != post) }
}

// Replays the history without this post's strike, and lists the penalties that come out
// differently.
pub fn History.revisions_without(self, post: PostId) -> List<Revision> {
  claim result == revisions_due(@strikes, post)
  claim every revision in result { is_milder(revision) }

  var replayed = List<Strike>(), revisions = List<Revision>()
  for at, strike in @strikes {
    invariant replayed == others(@strikes[..at], post)

    if strike.post == post { continue }
    (before, after) = (@penalty(at), penalty_after(replayed, strike))
    if after != before {
      revisions.push(Revision { post: strike.post, before, after })
    }

    replayed.push(strike)
  }

  revisions
}
