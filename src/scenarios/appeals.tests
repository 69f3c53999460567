// Making an appeal, hearing it, and what an overturn does to the later penalties.
import tasks
import server/scenarios
import ../main { with_server }
import ./helpers {
  appeal_to_bo, clean_record, confirm_at_once, refusal, report, run, screen, send, sign_in, status,
  strike,
}

with scenarios

// ## Who may appeal, and who may hear it

test "only the member who got a strike can appeal it, and only once" {
  with_server(() => {
    strike(1, "spam")
    expect status("forum", "CASE 1") == "OK struck"
    expect refusal("forum", `APPEAL 1 "dee" "Too harsh"`) == "no_strike"
    expect send("forum", `APPEAL 1 "mal" "It was a joke"`) == "OK appealed"
    expect refusal("forum", `APPEAL 1 "mal" "Please"`) == "appealed"
    expect screen("bo", "CASE 1") == """
        1 report
          dee: An advert
        judged by ann at TIME, spam, warning
        appealed at TIME
          mal: It was a joke
      OK appealed
      """
  })
}

test "a post with no strike can't be appealed" {
  with_server(() => {
    report(1, "mal")
    expect status("forum", "CASE 1") == "OK reported"
    expect refusal("forum", `APPEAL 1 "mal" "Please"`) == "no_strike"
    run("ann", ["TAKE", "DISMISS", "CONFIRM"])
    expect status("forum", "CASE 1") == "OK dismissed"
    expect refusal("forum", `APPEAL 1 "mal" "Please"`) == "no_strike"
    expect refusal("forum", `APPEAL 2 "mal" "Please"`) == "no_case"
  })
}

test "an appeal is kept from the moderator who decided, and from the one who appeals" {
  with_server(() => {
    report(1, "bo")
    run("ann", ["TAKE", "RULE spam", "CONFIRM"])
    run("forum", [`APPEAL 1 "bo" "It was a joke"`])
    for (name, reason) in [("ann", "own_decision"), ("bo", "own_post")] {
      run(name, ["MODE appeals"])
      expect refusal(name, "TAKE") == "queue_empty"
      expect refusal(name, "TAKE 1") == reason
      expect refusal(name, "OVERTURN") == "not_held"
    }

    run("cy", ["MODE appeals"])
    expect status("cy", "QUEUE") == "OK 1 waiting for you"
    expect status("cy", "TAKE") == "OK you have post 1; OVERTURN, UPHOLD or RELEASE"
  })
}

// ## The hearing

test "overturning a strike shrinks or removes the later suspensions" {
  with_server(() => {
    for at, rule in ["privacy", "spam", "rudeness"] { strike(at + 1, rule) }
    scenarios.move_clock(24h * 2)
    appeal_to_bo(1)
    expect screen("bo", "OVERTURN") == """
        strike against mal for post 1 is removed
        post 2: 7-day suspension disappears, leaving a warning
        post 3: 7-day suspension shrinks to 1 day
        before: points=7 suspended_until=TIME
        after:  points=3 suspended_until=none
      OK preview; CONFIRM applies it
      """
    expect status("forum", `STANDING "mal"`).starts_with("OK points=7")

    run("bo", ["CONFIRM"])
    expect screen("forum", `STANDING "mal"`) == """
        post 2: spam, 2 points, warning, given TIME, expires TIME
        post 3: rudeness, 1 point, 1-day suspension, given TIME, expires TIME
      OK points=3 suspended_until=none
      """
    expect screen("forum", "CASE 1").ends_with("  overturned by bo at TIME\nOK overturned")
  })
}

test "whoever hears an appeal sees the penalty that was confirmed, even if it has since shrunk" {
  with_server(() => {
    strike(1, "spam")
    strike(2, "piracy")
    appeal_to_bo(1)
    run("bo", ["OVERTURN", "CONFIRM"])
    run("forum", [`APPEAL 2 "mal" "It was my own key"`])
    run("cy", ["MODE appeals"])
    expect screen("cy", "TAKE") == """
        thread 2
        > 2 mal: Buy my pills
        1 report
          dee: An advert
        judged by ann at TIME, piracy, 3-day suspension
        appealed at TIME
          mal: It was my own key
      OK you have post 2; OVERTURN, UPHOLD or RELEASE
      """
  })
}

test "a hearing is final, whichever way it goes" {
  with_server(() => {
    (verdict, stage, points) = each(("UPHOLD", "upheld", 2), ("OVERTURN", "overturned", 0))
    strike(1, "spam")
    appeal_to_bo(1)
    run("bo", [verdict, "CONFIRM"])

    run("forum", [`REPORT 1 "eve" "Still spam"`])
    expect refusal("forum", `APPEAL 1 "mal" "Please"`) == "appealed"
    for mode in ["reports", "appeals"] {
      run("cy", ["MODE {mode}"])
      expect refusal("cy", "TAKE 1") == "not_waiting"
    }

    expect status("forum", "CASE 1") == "OK {stage}"
    expect status("forum", `STANDING "mal"`) == "OK points={points} suspended_until=none"
  })
}

test "a post with the lowest or the highest number can be struck and overturned" {
  with_server(() => {
    post = each(0, Int.max_value())
    strike(post, "spam")
    appeal_to_bo(post)
    run("bo", ["OVERTURN", "CONFIRM"])
    expect send("forum", `STANDING "mal"`) == clean_record
  })
}

// ## Rulings at the same time

test "when a strike is overturned as another is confirmed, one needs a new preview" {
  with_server(() => {
    strike(1, "spam")
    report(2, "mal")
    appeal_to_bo(1)
    run("ann", ["TAKE", "RULE spam"])
    run("bo", ["OVERTURN"])
    answers = confirm_at_once(["ann", "bo"])
    expect answers[0].starts_with("ERR stale") and answers[1] == "OK confirmed"
  })
}

test "when an appeal is upheld and overturned at once, only the confirmed verdict is applied" {
  with_server(() => {
    strike(1, "spam")
    appeal_to_bo(1)
    sign_in("laptop", "bo")
    run("bo", ["UPHOLD"])
    run("laptop", ["MODE appeals", "TAKE", "OVERTURN"])
    answers = simulate(only: [], () => tasks.map(["bo", "laptop"], name => status(name, "CONFIRM")))
    (loser, stage, points) = if answers[0] == "OK confirmed" {
      (1, "upheld", 2)
    } else {
      (0, "overturned", 0)
    }

    expect answers[1 - loser] == "OK confirmed" and answers[loser].starts_with("ERR not_waiting")
    expect status("forum", "CASE 1") == "OK {stage}"
    expect status("forum", `STANDING "mal"`) == "OK points={points} suspended_until=none"
  })
}
