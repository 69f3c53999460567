// These tests break the rules in `State.rules` on purpose, which the commands never do.

const advert = PostId(1)

// Returns whether the rules allow this edit, after Ann has given Mal a strike.
fn is_allowed(make_edit: fn(edit State) fails Refusal) -> Bool {
  now = Moment.epoch()
  var before = State {}
  before.add_post(advert, Post { thread: ThreadId(1), author: "mal", body: "Buy my pills" })
  before.add_report(advert, "dee", "An advert", now)
  before.take_case("ann", :reports, advert, now)
  before.confirm("ann", before.preview("ann", advert, :strike(:spam), now), now)

  var after = copy before, tx = saved_state.fake_tx("", now)
  make_edit(edit after)
  saved_state.run_rules(before, after, edit tx)
  tx.broken_rule is none
}

test "a post can't be removed" { expect not is_allowed(state => state.posts.remove(advert)) }

test "a case can be added to, but can't be reopened or removed" {
  expect is_allowed(state => state.add_appeal(advert, "mal", "It was a joke", Moment.epoch()))
  expect not is_allowed(state => state.cases.put(advert, Case("mal", Moment.epoch())))
  expect not is_allowed(state => state.cases.remove(advert))
}
