// What's proved about a history. The spec functions restate README.md's rules, and deliberately
// call none of the code that they check.
part of history

// Whether this is the strike that breaking the rule earns at that time.
pub spec fn Strike.is_for(self, post: PostId, rule: Rule, given: Moment) -> Bool {
  (points, days) = match rule {
    :off_topic => (1, 30)
    :rudeness => (1, 90)
    :spam => (2, 90)
    :piracy => (3, 180)
    :privacy => (4, 365)
    :harassment => (6, 365)
  }

  @post == post
    and @rule == rule
    and @points == points
    and @given == given
    and @expires == given + 24h * days
}

pub spec fn counted_points(strikes: [Strike], now: Moment) -> Int {
  strikes.sum(strike => if now < strike.expires { strike.points } else { 0 })
}

// How many days of suspension a strike earns, which is 0 for a warning.
spec fn days_earned(earlier: [Strike], strike: Strike) -> Int {
  points = counted_points(earlier, strike.given) + strike.points
  if points >= 12 { return 365 }
  if points >= 8 { return 30 }
  if points >= 6 { return 7 }
  if points >= 4 { return 3 }
  if points >= 3 { 1 } else { 0 }
}

pub spec fn penalty_earned(earlier: [Strike], strike: Strike) -> Penalty {
  days = days_earned(earlier, strike)
  if days == 0 { :warning } else { :suspension(days) }
}

// The earliest time, from now on, at which every suspension is over.
spec fn free_from_time(strikes: [Strike], now: Moment) -> Moment {
  claim result >= now

  last = strikes.last() else return now
  earlier = strikes[..strikes.size - 1]
  days = days_earned(earlier, last)
  max(free_from_time(earlier, now), if days == 0 { now } else { last.given + 24h * days })
}

pub spec fn Standing.follows_from(self, strikes: [Strike], now: Moment) -> Bool {
  @points == counted_points(strikes, now)
    and (@suspended_until else now) == free_from_time(strikes, now)
    and @suspended_until != now
}

pub spec fn others(strikes: [Strike], post: PostId) -> [Strike] {
  strikes.filter(strike => strike.post != post)
}

// Each other strike whose penalty would have been different without this post's, in order.
pub spec fn revisions_due(strikes: [Strike], post: PostId) -> [Revision] {
  last = strikes.last() else return []
  earlier = strikes[..strikes.size - 1]
  (before, after) = (penalty_earned(earlier, last), penalty_earned(others(earlier, post), last))
  if last.post == post or before == after { return revisions_due(earlier, post) }
  revisions_due(earlier, post) + [Revision { post: last.post, before, after }]
}

spec fn is_milder(revision: Revision) -> Bool {
  revision.after.days_suspended() < revision.before.days_suspended()
}

// Take two histories that are the same, except that one never had this strike. Overturning it in
// the other leaves the same standing, at any time.
pub proof fn overturning_is_as_if_never_struck(
  struck: History,
  spared: History,
  at: Size,
  now: Moment,
) {
  require at < struck.strikes.size
  require spared.strikes == struck.strikes[..at] + struck.strikes[at + 1..]
  require every strike in spared.strikes { strike.post != struck.strikes[at].post }

  claim struck.without(struck.strikes[at].post) == spared
  claim struck.without(struck.strikes[at].post).standing(now) == spared.standing(now)
}

pub proof fn overturning_never_hurts(past: History, post: PostId, now: Moment) {
  claim past.without(post).standing(now).points <= past.standing(now).points
  claim (past.without(post).standing(now).suspended_until else now)
    <= (past.standing(now).suspended_until else now)

  no_suspension_ends_later(past.strikes, post, now)
}

pub proof fn expired_strikes_never_count(earlier: [Strike], strike: Strike) {
  claim penalty_after(earlier, strike)
    == penalty_after(earlier.filter(each => each.expires > strike.given), strike)
}

pub proof fn no_penalty_grows(earlier: [Strike], post: PostId, strike: Strike) {
  claim days_earned(others(earlier, post), strike) <= days_earned(earlier, strike)
}

proof fn no_suspension_ends_later(strikes: [Strike], post: PostId, now: Moment) {
  claim free_from_time(others(strikes, post), now) <= free_from_time(strikes, now)

  if strikes.last() is some(last) {
    earlier = strikes[..strikes.size - 1]
    no_suspension_ends_later(earlier, post, now)

    // The last suspension starts at the same time as before, and is no longer.
    no_penalty_grows(earlier, post, last)
  }
}

pub proof fn removals_commute(strikes: [Strike], one: PostId, another: PostId) {
  about others(others(strikes, one), another)
  claim others(others(strikes, one), another) == others(others(strikes, another), one)
  claim others(others(strikes, one), one) == others(strikes, one)
}
