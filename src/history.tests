fn on_day(number: Int) -> Moment { Moment.epoch() + 24h * number }

// Each strike is a rule and the day that it was given. The posts are numbered from 1.
fn history_of(strikes: [(Rule, Int)]) -> History {
  var history = History {}
  for at, (rule, number) in strikes {
    history.strikes.push(Strike(PostId(at + 1), rule, on_day(number)))
  }

  history
}

fn History.days_suspended(self) -> List<Int> {
  List.filled_by(@strikes.size, at => @penalty(at).days_suspended())
}

test "penalties climb the ladder a point at a time" {
  history = history_of(List.filled(13, (Rule.rudeness, 0)))
  expect history.days_suspended() == [0, 0, 1, 3, 3, 7, 7, 30, 30, 30, 30, 365, 365]
}

test "only a serious first strike earns a suspension" {
  days = Rule.all.map(rule => history_of([(rule, 0)]).penalty(0).days_suspended())
  expect days == [0, 0, 0, 1, 3, 7]
}

test "a strike stops counting at the moment that it expires" {
  expect history_of([(:spam, 0), (:spam, 89)]).days_suspended() == [0, 3]
  expect history_of([(:spam, 0), (:spam, 90)]).days_suspended() == [0, 0]
  expect history_of([(:spam, 0)]).standing(on_day(90) - 1us).points == 2
  expect history_of([(:spam, 0)]).standing(on_day(90)).points == 0
}

test "a suspension runs its course even if an earlier strike expires meanwhile" {
  history = history_of([(:spam, 0), (:spam, 89)])
  expect history.standing(on_day(91)) == Standing { points: 2, suspended_until: on_day(92) }
  expect history.standing(on_day(92)) == Standing { points: 2, suspended_until: none }
}

test "a later, shorter suspension doesn't cut an earlier one short" {
  history = history_of([(:harassment, 0), (:spam, 364), (:rudeness, 366)])
  expect history.days_suspended() == [7, 30, 1]
  expect history.standing(on_day(366)).suspended_until == on_day(394)
}

test "setting the clock back doesn't turn a warning into a suspension" {
  expect history_of([(:spam, 9)]).standing(on_day(0)).suspended_until is none
}

expect History {}.standing(on_day(0)) == Standing { points: 0, suspended_until: none }

test "overturning a strike revises just the penalties that it counted toward" {
  history = history_of([(:off_topic, 0), (:spam, 40), (:rudeness, 50), (:piracy, 60), (:spam, 131)])
  expect history.days_suspended() == [0, 0, 1, 7, 7]
  expect history.revisions_without(PostId(2)) == [
    Revision { post: PostId(3), before: :suspension(1), after: :warning },
    Revision { post: PostId(4), before: :suspension(7), after: :suspension(3) },
  ]
  expect history.revisions_without(PostId(each(1, 5))).is_empty()
}

test "overturning a strike that has since expired still ends the suspension that it led to" {
  history = history_of([(:spam, 0), (:spam, 89)]).without(PostId(1))
  expect history.standing(on_day(91)) == Standing { points: 2, suspended_until: none }
}

test "of two strikes given in the same second, only the first counts toward the other" {
  history = history_of([(:spam, 0), (:spam, 0)])
  expect history.revisions_without(PostId(1)).size == 1
  expect history.revisions_without(PostId(2)).is_empty()
}

// The days are in no order, as if the clock had been set back.
test "the revisions list every penalty that an appeal changes" (
  strikes: List<(Rule, u8)>,
  post: u8,
) {
  before = history_of(strikes.map(((rule, number)) => (rule, Int(number))))
  after = before.without(PostId(post))
  var expected = List<Revision>()
  for at, strike in after.strikes {
    (was, now) = (before.penalty(Int(strike.post) - 1), after.penalty(at))
    if was != now {
      expected.push(Revision { post: strike.post, before: was, after: now })
    }
  }

  expect before.revisions_without(PostId(post)) == expected
}
