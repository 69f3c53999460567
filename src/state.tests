// These tests break the rules in `State.rules` on purpose, which the commands never do.
import ./cases { Finding }
import ./state_helpers { rule_on }

const advert = PostId(1)
const noon = Moment.epoch() + 12h

// Ann has given Mal a strike.
fn struck() -> State {
  var state = State {}
  state.add_post(advert, Post { thread: ThreadId(1), author: "mal", body: "Buy my pills" })
  state.add_report(advert, 1, "dee", "An advert", noon)
  _ = rule_on(edit state, "ann", advert, :strike(:spam), noon)
  state
}

// Bo has then upheld it.
fn upheld() -> State {
  var state = struck()
  state.add_appeal(advert, "mal", "It was a joke", noon)
  _ = rule_on(edit state, "bo", advert, :uphold, noon)
  state
}

// Returns whether the rules allow this edit.
fn is_allowed(before: State, make_edit: fn(edit State) fails Refusal) -> Bool {
  var after = copy before, tx = saved_state.fake_tx("", noon)
  make_edit(edit after)
  saved_state.run_rules(before, after, edit tx)
  tx.broken_rule is none
}

test "a post can't be removed" {
  expect not is_allowed(struck(), state => state.posts.remove(advert))
}

test "a post can be edited, but an edit can't be changed or removed" {
  var edited = struck()
  _ = edited.add_edit(advert, "Sorry")
  expect is_allowed(edited, state => { _ = state.add_edit(advert, "Hello") })
  expect not is_allowed(edited, state => state.edits.put((advert, 2), Edit { body: "Hello" }))
  expect not is_allowed(edited, state => state.edits.remove((advert, 2)))
}

test "a case can be added to, but can't be reopened or removed" {
  expect is_allowed(struck(), state => state.add_appeal(advert, "mal", "It was a joke", noon))
  expect not is_allowed(struck(), state => state.cases.put((advert, 1), Case("mal", noon)))
  expect not is_allowed(struck(), state => state.cases.remove((advert, 1)))
}

// What happened in a case. The defaults are what `upheld` did.
data Story {
  member: Name = "mal",
  reported: Moment = noon,
  judge: Name = "ann",
  finding: Finding = :violation(:spam, :warning),
  position: Int = 0,
  decided: Moment = noon,
  reason: Reason = "It was a joke",
  hearer: Name? = "bo",
  is_overturned: Bool = false,
  heard: Moment = noon,
}

fn Story.case(self) -> Case {
  var case = Case(@member, @reported)
  case.decide(@judge, @finding, @position, @decided)
  case.add_appeal(@member, @reason, noon)
  if @hearer is some(hearer) { case.hear(hearer, @is_overturned, @heard) }
  case
}

test "no part of a decision, an appeal or a hearing can be rewritten" {
  expect upheld().case(advert, 1) == Story {}.case()
  forged = each(
    Story { member: "zed" },
    Story { reported: noon - 1s },
    Story { judge: "cy" },
    Story { finding: :violation(:rudeness, :warning) },
    Story { finding: :violation(:spam, :suspension(1)) },
    Story { position: 1 },
    Story { decided: noon + 1s },
    Story { reason: "I'm sorry" },
    Story { hearer: none },
    Story { hearer: "cy" },
    Story { is_overturned: true },
    Story { heard: noon + 1s },
  )
  expect not is_allowed(upheld(), state => state.cases.put((advert, 1), forged.case()))
}
