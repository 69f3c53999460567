// What TAKE shows and refuses, and who holds a case.
import tasks
import server/scenarios { write_bytes }
import ../main { with_server }
import ./helpers { refusal, report, report_versions, run, send, sign_in, status }

with scenarios

// ## What TAKE shows

test "taking a case shows the post in its thread, and why it was reported" {
  with_server(() => {
    run("forum", [`POST 1 7 "dee" "How do I export?"`, `POST 2 7 "mal" "Buy my pills"`])
    run("forum", [`REPORT 2 "dee" "An advert"`, `REPORT 2 "eve" "Spam"`])
    expect send("ann", "TAKE") == """
        thread 7
          1 dee: How do I export?
        > 2 mal: Buy my pills
        2 reports
          dee: An advert
          eve: Spam
      OK you have post 2; RULE name, DISMISS or RELEASE
      """
  })
}

test "TAKE names the lowest 20 of the other waiting versions, and by default takes the lowest" {
  with_server(() => {
    report_versions(23)
    taken = each(1, 7, 21, 22)
    others = List.filled_by(23, at => at + 1).filter(version => version != taken).first_items(20)
    expect send("ann", "TAKE 1 {taken}").contains(
      "\n  other versions waiting: {others.map(other => "{other}").join(", ")} and 2 more\nOK "
    )
    expect send("ann", each("TAKE", "TAKE 1")).contains("> 1 mal (version 1 of 23): ")
  })
}

test "TAKE says how many waiting versions it has left out" {
  with_server(() => {
    (count, ending) = each((21, "20, 21"), (22, "20, 21 and 1 more"), (31, "20, 21 and 10 more"))
    report_versions(count)
    expect send("ann", "TAKE 1").contains(" {ending}\nOK ")
  })
}

test "TAKE lists 20 of its own version's reports, and counts the rest of them" {
  with_server(() => {
    report_versions(2)
    for number in 10..31 { run("forum", ["REPORT 1 \"eve{number}\" \"Spam\""]) }
    run("forum", [`EDIT 1 "Text 3"`, `REPORT 1 "dee" "Spam"`])
    listed = List.filled_by(19, at => "    eve{10 + at} (version 2): Spam\n").join("")
    expect send("ann", "TAKE 1 2")
      .contains("\n  22 reports\n    dee (version 2): Spam\n{listed}    and 2 more\n  other ")
  })
}

// ## What TAKE refuses

test "a case can't be taken if it doesn't exist, or by the post's author" {
  with_server(() => {
    report(1, "ann")
    expect refusal("ann", "TAKE") == "queue_empty"
    expect refusal("ann", "TAKE 1") == "own_post"
    expect refusal("ann", "TAKE 2") == "no_case"
  })
}

test "TAKE is refused for no case, then for no such version, and then for one that isn't waiting" {
  with_server(() => {
    report(1, "mal")
    run("forum", [`EDIT 1 "Sorry"`, `POST 2 7 "mal" "Hi"`])
    run("ann", ["TAKE 1 1"])
    run("bo", ["MODE {each("reports", "appeals")}"])
    for rest in ["1 x", "1 -1", "2 x", "1 1 1"] { expect refusal("bo", "TAKE {rest}") == "usage" }
    for rest in ["2 1", "2 9", "3 1"] { expect refusal("bo", "TAKE {rest}") == "no_case" }
    for rest in ["1 0", "1 3", "1 {"9".repeat(20)}"] {
      expect refusal("bo", "TAKE {rest}") == "no_version"
    }

    expect refusal("bo", "TAKE 1 2") == "not_waiting"
    expect send("bo", "HELP").contains("\n  TAKE post version ")
  })
}

// ## Holds

test "a case is free again once it's released, swapped for another or left for 15 minutes" {
  with_server(() => {
    for post in 1..=2 { report(post, "mal") }
    run("ann", ["TAKE 1"])
    scenarios.move_clock(14m)
    expect refusal("bo", "TAKE 1") == "held"
    match each(0..3) {
      0 => run("ann", ["RELEASE"])
      1 => run("ann", ["TAKE 2"])
      else => scenarios.move_clock(1m)
    }

    expect status("bo", "TAKE").starts_with("OK you have post 1")
  })
}

test "a moderator who holds nothing may still RELEASE" {
  with_server(() => {
    report(1, "mal")
    expect send("ann", "RELEASE") == "OK you have no case"
  })
}

test "taking a case again renews its hold, and it can be confirmed until a colleague takes it" {
  with_server(() => {
    report(1, "mal")
    run("ann", ["TAKE 1"])
    scenarios.move_clock(10m)
    run("ann", ["TAKE 1"])
    scenarios.move_clock(14m)
    run("ann", ["RULE spam"])
    expect refusal("bo", "TAKE 1") == "held"
    expect send("bo", "QUEUE") == "OK 0 waiting for you"

    scenarios.move_clock(2m)
    expect status("bo", "QUEUE") == "OK 1 waiting for you"
    expect status("ann", "CONFIRM") == "OK confirmed"
  })
}

test "a moderator can't confirm a case that a colleague has taken over" {
  with_server(() => {
    report(1, "mal")
    run("ann", ["TAKE", "RULE spam"])
    scenarios.move_clock(15m)
    run("bo", ["TAKE"])
    expect refusal("ann", "CONFIRM") == "not_held"
  })
}

test "a moderator who reconnects gets their own case back" {
  with_server(() => {
    for post in 1..=2 { report(post, "mal") }
    run("ann", ["TAKE 2"])
    scenarios.close("ann")
    sign_in("ann", "ann")
    expect status("ann", "TAKE").starts_with("OK you have post 2")
  })
}

test "an idle hour closes a moderator's connection without a word, and leaves them their case" {
  with_server(() => {
    for post in 1..=2 { report(post, "mal") }
    run("ann", ["TAKE 2"])
    scenarios.wait(59m)
    expect status("ann", "RULES") == "OK 6 rules"
    scenarios.wait(61m)
    heard = write_bytes("ann", "", 1s)
    expect heard.bytes().is_empty() and heard.is_closed()

    scenarios.close("ann")
    sign_in("ann", "ann")
    expect refusal("ann", "DISMISS") == "not_held"
    expect status("ann", "TAKE").starts_with("OK you have post 2;")
  })
}

test "moderators who ask at once get different cases" {
  with_server(() => {
    for post in 1..=2 { report(post, "mal") }
    answers = simulate(only: [], () => tasks.map(["ann", "bo", "cy"], name => status(name, "TAKE")))
    for expected in ["OK you have post 1", "OK you have post 2", "ERR queue_empty"] {
      expect answers.count(answer => answer.starts_with(expected)) == 1
    }
  })
}
