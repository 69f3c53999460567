// Previewing and confirming a strike or a dismissal.
import server/scenarios
import ../main { with_server }
import ./helpers {
  appeal_to_bo, clean_record, confirm_at_once, next_hour, refusal, report, report_versions, run,
  screen, send, sign_in, status, strike,
}

with scenarios

// ## A preview and its confirmation

test "a preview counts the member's unexpired strikes, and confirming applies it" {
  with_server(() => {
    strike(1, "off_topic")
    strike(2, "spam")
    scenarios.move_clock(24h * 30)
    report(3, "mal")
    run("bo", ["TAKE", "RULE harassment"])
    outcome = "  strike against mal for post 3: rudeness\n  1 point + 2 unexpired: 1-day suspension"
    expect send("bo", "RULE rudeness") == "{outcome}\nOK preview; CONFIRM applies it"
    expect send("bo", "CONFIRM") == "{outcome}\nOK confirmed"
    expect refusal("bo", "CONFIRM") == "no_preview"
  })
}

test "a verdict needs a case, a real rule and a preview just before it" {
  with_server(() => {
    report(1, "mal")
    expect refusal("ann", "RULE spam") == "not_held"
    run("ann", ["TAKE", "RULE harassment"])
    expect refusal("ann", "RULE spma") == "no_rule"
    expect refusal("ann", "CONFIRM") == "no_preview"
  })
}

test "a preview can't be confirmed once a strike that it counted has expired" {
  with_server(() => {
    strike(1, "spam")
    report(2, "mal")
    run("bo", ["TAKE", "RULE spam"])
    scenarios.move_clock(24h * 90)
    expect refusal("bo", "CONFIRM") == "stale"
    expect send("bo", "RULE spam").contains("2 points + 0 unexpired: warning")
    run("bo", ["CONFIRM"])
  })
}

test "when two strikes against one member are confirmed at once, one needs a new preview" {
  with_server(() => {
    for post in 1..=2 { report(post, "mal") }
    for name in ["ann", "bo"] { run(name, ["TAKE", "RULE spam"]) }
    answers = confirm_at_once(["ann", "bo"])
    expect answers[0].starts_with("ERR stale") and answers[1] == "OK confirmed"
  })
}

test "edits and reports don't make any kind of preview stale" {
  with_server(() => {
    verdict = each("RULE spam", "DISMISS", "OVERTURN", "UPHOLD")
    if verdict is "OVERTURN" | "UPHOLD" {
      strike(1, "spam")
      appeal_to_bo(1)
    } else {
      report(1, "mal")
    }

    run("bo", ["TAKE", verdict])
    run("forum", [`REPORT 1 "eve" "Spam"`, `EDIT 1 "Sorry"`, `REPORT 1 "eve" "Still spam"`])
    if verdict is "RULE spam" | "DISMISS" {
      expect refusal("bo", "CONFIRM") == "new_reports"
      run("bo", [verdict])
      run("forum", [`REPORT 1 1 "zoe" "Spam"`, `EDIT 1 "Bye"`, `REPORT 1 "zoe" "Still spam"`])
    }

    expect status("bo", "CONFIRM") == "OK confirmed"
  })
}

// ## One strike for a post

test "a post that has been judged isn't judged again, whoever reports it" {
  with_server(() => {
    report(1, "mal")
    run("ann", ["TAKE", each("RULE spam", "DISMISS"), "CONFIRM"])
    run("forum", [`REPORT 1 "eve" "Still spam"`])
    expect refusal("bo", "TAKE") == "queue_empty"
    expect refusal("bo", "TAKE 1") == "not_waiting"
  })
}

test "a moderator can strike the worst of the waiting versions, and then none waits" {
  with_server(() => {
    run("forum", [`POST 5 10 "sam" "Cats"`, `REPORT 5 "dee" "Off topic"`])
    run("forum", [`EDIT 5 "I know where you live"`, `REPORT 5 "zoe" "A threat"`])
    expect send("ann", "TAKE 5") == """
        thread 10
        > 5 sam (version 1 of 2): Cats
        1 report
          dee (version 1): Off topic
        other versions waiting: 2
      OK you have post 5; RULE name, DISMISS or RELEASE
      """
    expect refusal("bo", "TAKE 5 2") == "held"
    expect send("ann", "TAKE 5 2") == """
        thread 10
        > 5 sam (version 2 of 2): I know where you live
        1 report
          zoe (version 2): A threat
        other versions waiting: 1
      OK you have post 5; RULE name, DISMISS or RELEASE
      """
    run("ann", ["RULE harassment", "CONFIRM"])
    expect refusal("ann", "TAKE 5 1") == "not_waiting"
    expect send("bo", "QUEUE") == "OK 0 waiting for you"
    expect screen("forum", `STANDING "sam"`) == """
        post 5: harassment, 6 points, 7-day suspension, given TIME, expires TIME
      OK points=6 suspended_until=TIME
      """
  })
}

test "when one post is confirmed on two connections at once, it gets one strike" {
  with_server(() => {
    report(1, "mal")
    sign_in("laptop", "ann")
    for name in ["ann", "laptop"] { run(name, ["TAKE", "RULE spam"]) }
    answers = confirm_at_once(["ann", "laptop"])
    expect answers[0].starts_with("ERR not_waiting") and answers[1] == "OK confirmed"
    expect status("forum", `STANDING "mal"`) == "OK points=2 suspended_until=none"
  })
}

test "when two versions are struck at once, the post gets one strike" {
  with_server(() => {
    report_versions(2)
    sign_in("laptop", "ann")
    run("ann", ["TAKE 1 1", "RULE spam"])
    run("laptop", ["TAKE 1 2", "RULE spam"])
    answers = confirm_at_once(["ann", "laptop"])
    expect answers[0].starts_with("ERR not_waiting") and answers[1] == "OK confirmed"
    expect status("forum", `STANDING "mal"`) == "OK points=2 suspended_until=none"
  })
}

// ## Which version a verdict is on

test "a verdict and its appeal are on the text that was reported, whatever is edited meanwhile" {
  with_server(() => {
    run("forum", [`POST 3 8 "zed" "You idiot"`, `REPORT 3 "dee" "Rude"`, `EDIT 3 "Thanks!"`])
    expect refusal("ann", "TAKE 3 2") == "not_waiting"
    expect send("ann", "TAKE 3") == """
        thread 8
        > 3 zed (version 1 of 2): You idiot
        1 report
          dee (version 1): Rude
      OK you have post 3; RULE name, DISMISS or RELEASE
      """
    run("ann", ["RULE rudeness"])
    run("forum", [`EDIT 3 "Sorry"`])
    expect status("ann", "CONFIRM") == "OK confirmed"

    run("forum", [`APPEAL 3 "zed" "I took it back"`])
    run("bo", ["MODE appeals"])
    expect send("bo", "TAKE 3").lines()[1] == "  > 3 zed (version 1 of 3): You idiot"
    run("bo", ["OVERTURN", "CONFIRM"])
    expect send("forum", `REPORT 3 "eve" "Still rude"`) == "OK reported"
    expect status("bo", "CASE 3") == "OK overturned"
    expect send("ann", "QUEUE") == "OK 0 waiting for you"
    expect refusal("ann", "TAKE 3") == "not_waiting"
  })
}

test "a verdict doesn't move on to the next version when its own stops waiting" {
  with_server(() => {
    run("forum", [`POST 6 11 "kim" "One"`, `REPORT 6 "dee" "First"`])
    run("forum", [`EDIT 6 "Two"`, `REPORT 6 "dee" "Second"`])
    run("ann", ["TAKE 6", "RULE spam"])
    sign_in("laptop", "ann")
    run("laptop", ["TAKE 6", "DISMISS", "CONFIRM"])
    expect status("forum", "CASE 6") == "OK reported"
    expect send("laptop", "TAKE 6").lines()[1] == "  > 6 kim (version 2 of 2): Two"
    for line in ["CONFIRM", "RULE spam"] { expect refusal("ann", line) == "not_waiting" }
    expect send("forum", `STANDING "kim"`) == clean_record
  })
}

test "neither CONTEXT nor a refused TAKE switches the version that a verdict is on" {
  with_server(() => {
    run("forum", [`POST 8 8 "max" "One"`, `REPORT 8 "dee" "First"`])
    run("forum", [`EDIT 8 "Two"`, `REPORT 8 "dee" "Second"`, `EDIT 8 "Three"`])
    run("ann", ["TAKE 8 1", "CONTEXT 8 2"])
    expect refusal("ann", "TAKE 8 3") == "not_waiting"
    run("ann", ["RULE spam", "CONFIRM"])
    record = send("ann", "CASE 8")
    expect record.count("judged by") == 1 and record.contains("\n  version 1 judged by ann")
  })
}

test "a visit to the other mode leaves a verdict on the version that was taken" {
  with_server(() => {
    report_versions(2)
    run("ann", ["TAKE 1 2", "MODE appeals"])
    expect refusal("ann", "TAKE") == "queue_empty"
    expect refusal("ann", "RULE spam") == "wrong_mode"
    expect refusal("ann", "UPHOLD") == "not_waiting"
    run("ann", ["MODE reports", "RULE spam", "CONFIRM"])
    record = send("ann", "CASE 1")
    expect record.count("judged by") == 1 and record.contains("\n  version 2 judged by ann")
  })
}

// ## A post with several decisions

test "a report of a new version reopens a dismissed case" {
  with_server(() => {
    run("forum", [`POST 4 9 "eve" "Nice day"`, `REPORT 4 "dee" "Dull"`])
    run("ann", ["TAKE", "DISMISS", "CONFIRM"])
    for line in [`REPORT 4 "zoe" "Dull too"`, `EDIT 4 "Buy pills"`] {
      run("forum", [line])
      expect status("forum", "CASE 4") == "OK dismissed"
    }

    now = next_hour()
    run("forum", [`REPORT 4 "dee" "An advert"`])
    expect status("forum", "CASE 4") == "OK reported"
    expect send("ann", "QUEUE")
      == "  post 4 by eve, 1 report, waiting since {now}\nOK 1 waiting for you"
    run("bo", ["TAKE", "RULE spam", "CONFIRM"])
    expect screen("bo", "CASE 4") == """
        3 reports
          dee (version 1): Dull
          zoe (version 1): Dull too
          dee (version 2): An advert
        version 1 judged by ann at TIME, no rule was broken
        version 2 judged by bo at TIME, spam, warning
      OK struck
      """

    run("forum", [`APPEAL 4 "eve" "Please"`])
    for name in ["ann", "bo"] { run(name, ["MODE appeals"]) }
    expect refusal("bo", "TAKE 4") == "own_decision"
    expect refusal("ann", "TAKE 4 1") == "not_waiting"
    expect screen("ann", "QUEUE").starts_with("  post 4 by eve, 1 report, waiting since TIME\n")
    expect screen("ann", "TAKE 4") == """
        thread 9
        > 4 eve (version 2 of 2): Buy pills
        1 report
          dee (version 2): An advert
        version 1 judged by ann at TIME, no rule was broken
        version 2 judged by bo at TIME, spam, warning
        appealed at TIME
          eve: Please
      OK you have post 4; OVERTURN, UPHOLD or RELEASE
      """
    run("ann", ["UPHOLD", "CONFIRM"])
  })
}

test "decisions are listed as they were confirmed, even if the clock stands still or goes back" {
  with_server(() => {
    report_versions(4)
    step = each(0s, -1h)
    for (name, version) in [("bo", 3), ("ann", 1), ("cy", 2)] {
      run(name, ["TAKE 1 {version}", "DISMISS", "CONFIRM"])  // Each of these ends its hold.
      scenarios.move_clock(step)
    }

    for line in ["CASE 1", "TAKE 1"] {
      expect screen("ann", line).contains("""
          version 3 judged by bo at TIME, no rule was broken
          version 1 judged by ann at TIME, no rule was broken
          version 2 judged by cy at TIME, no rule was broken
        OK
        """)
    }
  })
}
