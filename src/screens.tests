// The proofs stop at the values in a preview or a case. These tests check the words that show them,
// with a different number or time in every place, so that no two can be swapped unnoticed.
import ./fields { Body, ThreadId }
import ./state { Post }
import ./state_helpers { rule_on }
import ./verdicts { Verdict }

fn january(day: Int) -> Moment { Moment.epoch() + 24h * (day - 1) }

// Mal has three strikes, and has appealed against the first and the last. Post 14 isn't judged yet.
fn forum() -> State {
  var state = State.new()
  for post in 11..=14 {
    state.add_post(PostId(post), Post { thread: ThreadId(7), author: "mal", body: "Hello" })
    state.add_report(PostId(post), 1, "dee", "Look at this", january(1))
  }

  _ = rule_on(edit state, "ann", PostId(11), :strike(:privacy), january(2))
  _ = rule_on(edit state, "ann", PostId(12), :strike(:spam), january(3))
  _ = rule_on(edit state, "cy", PostId(13), :strike(:piracy), january(4))
  for post in [11, 13] {
    state.add_appeal(PostId(post), "mal", "It wasn't me", january(5))
  }

  state
}

fn outcomes() -> List<(Int, Verdict, Text)> {
  [
    (14, :dismiss, "  no strike against mal for post 14"),
    (11, :uphold, "  strike against mal for post 11 stands"),
    (
      14,
      :strike(:rudeness),
      """
          strike against mal for post 14: rudeness
          1 point + 9 unexpired: 30-day suspension
        """,
    ),
    (
      11,
      :overturn,
      """
          strike against mal for post 11 is removed
          post 12: 7-day suspension disappears, leaving a warning
          post 13: 30-day suspension shrinks to 3 days
          before: points=9 suspended_until=1970-02-03T00:00:00Z
          after:  points=5 suspended_until=1970-01-07T00:00:00Z
        """,
    ),
    (
      13,
      :overturn,
      """
          strike against mal for post 13 is removed
          no later penalty changes
          before: points=9 suspended_until=1970-02-03T00:00:00Z
          after:  points=6 suspended_until=1970-01-10T00:00:00Z
        """,
    ),
  ]
}

test "a preview and its confirmation both say what the verdict does" {
  (post, verdict, outcome) = each(outcomes())
  var state = forum()
  shown = rule_on(edit state, "bo", PostId(post), verdict, january(6))
  expect preview(shown) == "{outcome}\nOK preview; CONFIRM applies it\n"
  expect confirmed(shown) == "{outcome}\nOK confirmed\n"
}

test "a case says who decided and who heard it, what they found and when" {
  (verdict, stage) = each((Verdict.uphold, "upheld"), (Verdict.overturn, "overturned"))
  var state = forum()
  _ = rule_on(edit state, "bo", PostId(13), verdict, january(6))
  expect case_record(state, :forum, PostId(13)).trim_end() == """
      1 report
        dee: Look at this
      judged by cy at 1970-01-04T00:00:00Z, piracy, 30-day suspension
      appealed at 1970-01-05T00:00:00Z
        mal: It wasn't me
      {stage} by bo at 1970-01-06T00:00:00Z
    OK {stage}
    """
}

test "a dismissed case says that no rule was broken" {
  var state = forum()
  _ = rule_on(edit state, "bo", PostId(14), :dismiss, january(6))
  expect case_record(state, :forum, PostId(14)).trim_end() == """
      1 report
        dee: Look at this
      judged by bo at 1970-01-06T00:00:00Z, no rule was broken
    OK dismissed
    """
}

test "a case lists 20 reports in the order of their reporters, and counts the rest" {
  var state = forum()
  for number in reverse 10..31 {
    reporter = Name.of("eve{number}") else panic("this is a valid name")
    state.add_report(PostId(14), 1, reporter, "Spam", january(6))
  }

  listed = List.filled_by(19, at => "    eve{10 + at}: Spam\n").join("")
  expect case_record(state, :forum, PostId(14))
    == "  22 reports\n    dee: Look at this\n{listed}    and 2 more\nOK reported\n"
}

type VersionCount = Int where 1 <= it <= 60

test "TAKE names or counts each of the post's other waiting versions, and no more" (
  count: VersionCount,
  unreported: List<VersionCount>,
  dismissed: List<VersionCount>,
) {
  post = PostId(15)
  var state = forum(), waiting = List<Version>()
  state.add_post(post, Post { thread: ThreadId(8), author: "mal", body: "1" })
  for version in 1..=count {
    _ = state.add_edit(post, Body.of("{version}") else panic("this is short"))
    if unreported.has(version) { continue }
    state.add_report(post, version, "dee", "Spam", january(6))
    if dismissed.has(version) {
      _ = rule_on(edit state, "ann", PostId(15), :dismiss, january(6), version)
    } else {
      waiting.push(version)
    }
  }

  // The taken version may itself have been judged, on another connection, before the reply.
  for taken in 1..=count {
    others = waiting.filter(version => version != taken)
    screen = taken_case(state, "bo", :reports, post, taken)
    line = (screen.cut_text("other versions waiting: ").1 else "").cut('\n').0
    (named, more) = line.trim_suffix(" more").cut_text(" and ")
    expect named == others.first_items(20).map(version => "{version}").join(", ")
    expect more?.to_int() == if others.size > 20 { some(others.size - 20) } else { none }
  }
}

test "a standing gives each strike's penalty and dates" {
  expect standing(forum(), "mal", january(3) + 24h * 90).replace("T00:00:00Z", "").trim_end() == """
      post 11: privacy, 4 points, 3-day suspension, given 1970-01-02, expires 1971-01-02
      post 12: spam, 2 points, 7-day suspension, given 1970-01-03, expired 1970-04-03
      post 13: piracy, 3 points, 30-day suspension, given 1970-01-04, expires 1970-07-03
    OK points=7 suspended_until=none
    """
}

test "HELP's descriptions all begin in one column" {
  var columns = Set<Int>()
  for line in help().lines() {
    (_, rest) = line.trim().cut_text("  ")
    if rest is some(description) {
      columns.add(line.size - description.trim().size)
    } else {
      expect line == "  QUIT" or line.starts_with("OK ")
    }
  }

  expect columns.size == 1
}
