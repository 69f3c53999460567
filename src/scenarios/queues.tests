// What's in each queue, and in what order.
import tasks
import server/scenarios
import ../main { with_server }
import ./helpers {
  appeal_to_bo, next_hour, refusal, report, restart_after_power_loss, run, screen, send, status,
  strike,
}

with scenarios

// ## The queue of reports

test "all the reports of a post make one case, and the oldest case comes first" {
  with_server(() => {
    report(2, "mal")
    scenarios.wait(1s)
    report(1, "zed")
    run("forum", [`REPORT 2 "eve" "Spam"`, `REPORT 2 "eve" "Spam again"`])
    expect screen("ann", "QUEUE") == """
        post 2 by mal, 2 reports, waiting since TIME
        post 1 by zed, 1 report, waiting since TIME
      OK 2 waiting for you
      """
  })
}

test "a queue of exactly 20 is listed whole" {
  with_server(() => {
    for post in 1..=20 { report(post, "mal") }
    listed = List.filled_by(20, at => "  post {at + 1} by mal, 1 report, waiting since TIME\n")
    expect screen("ann", "QUEUE") == "{listed.join("")}OK 20 waiting for you"
  })
}

test "a long queue is cut short, and leaves out the moderator's own posts" {
  with_server(() => {
    for post in 1..=20 { report(post, "ann") }
    report(21, "mal")
    expect send("bo", "QUEUE").lines()[20] == "OK over 20 waiting for you"
    expect send("ann", "QUEUE").starts_with("  post 21 by mal")
  })
}

// ## An edited post's place

test "a post is queued once, and a dismissal passes its place to the next waiting version" {
  with_server(() => {
    first = next_hour()
    report(1, "mal")
    second = next_hour()
    report(2, "zed")
    third = next_hour()
    run("forum", [`EDIT 1 "Two"`, `REPORT 1 "dee" "Again"`])
    _ = next_hour()
    run("forum", [`REPORT 1 "eve" "Again"`])
    expect send("bo", "QUEUE") == """
        post 1 by mal, 1 report, waiting since {first}
        post 2 by zed, 1 report, waiting since {second}
      OK 2 waiting for you
      """

    run("ann", ["TAKE", "DISMISS", "CONFIRM"])
    expect send("bo", "QUEUE") == """
        post 2 by zed, 1 report, waiting since {second}
        post 1 by mal, 2 reports, waiting since {third}
      OK 2 waiting for you
      """
  })
}

test "a post's time is the earliest of its waiting versions', even if the clock was set back" {
  with_server(() => {
    report(1, "mal")
    scenarios.move_clock(-3h)
    var times = List<Text>()
    for text in ["Two", "Three"] {
      times.push(next_hour())
      run("forum", ["EDIT 1 \"{text}\"", `REPORT 1 "dee" "Again"`, `REPORT 1 "eve" "Again"`])
    }

    for at, since in times {
      expect send("bo", "QUEUE")
        == "  post 1 by mal, 1 report, waiting since {since}\nOK 1 waiting for you"
      run("ann", ["TAKE 1 {at + 2}", "DISMISS", "CONFIRM"])
    }
  })
}

test "a report of an earlier version doesn't send the post to the back of the queue" {
  with_server(() => {
    run("forum", [`POST 3 3 "eve" "One"`, `EDIT 3 "Two"`, `POST 4 4 "sam" "Hi"`])
    first = next_hour()
    run("forum", [`REPORT 3 "dee" "Second"`, `REPORT 3 2 "zoe" "Second"`])
    second = next_hour()
    run("forum", [`REPORT 4 "dee" "Dull"`])
    _ = next_hour()
    run("forum", [`REPORT 3 1 "dee" "First"`])
    if each(false, true) { restart_after_power_loss() }
    expect send("ann", "QUEUE") == """
        post 3 by eve, 1 report, waiting since {first}
        post 4 by sam, 1 report, waiting since {second}
      OK 2 waiting for you
      """

    taken = send("ann", "TAKE")
    expect taken.contains("> 3 eve (version 1 of 2): One\n")
    expect taken.contains("\n  other versions waiting: 2\n")
    run("ann", ["DISMISS", "CONFIRM"])
    expect send("ann", "QUEUE").starts_with("  post 3 by eve, 2 reports, waiting since {first}\n")
  })
}

test "a version that's reported as another is dismissed is left in the queue" {
  with_server(() => {
    report(1, "mal")
    run("ann", ["TAKE", "DISMISS"])
    run("forum", [`REPORT 1 "eve" "Spam"`, `EDIT 1 "Worse"`])
    expect refusal("ann", "CONFIRM") == "new_reports"  // So the next one is accepted in any order.
    run("ann", ["DISMISS"])
    _ = simulate(
      only: [],
      () => tasks.all(() => run("ann", ["CONFIRM"]), () => run("forum", [`REPORT 1 "dee" "Spam"`])),
    )
    expect send("bo", "TAKE").contains("> 1 mal (version 2 of 2): Worse")
  })
}

// ## The queue of appeals

test "appeals wait in the order that they were made, whatever the order of their reports" {
  with_server(() => {
    for post in [1, 2] {
      strike(post, "spam")
      scenarios.move_clock(1m)
    }

    for post in [2, 1] {
      run("forum", ["APPEAL {post} \"mal\" \"Please\""])
      scenarios.move_clock(1m)
    }

    run("bo", ["MODE appeals"])
    expect screen("bo", "QUEUE") == """
        post 2 by mal, 1 report, waiting since TIME
        post 1 by mal, 1 report, waiting since TIME
      OK 2 waiting for you
      """
  })
}

test "each mode has its own queue and verdicts" {
  with_server(() => {
    strike(1, "spam")
    report(2, "mal")
    appeal_to_bo(1)
    expect refusal("bo", "DISMISS") == "wrong_mode"
    run("bo", ["MODE reports"])
    expect refusal("bo", "OVERTURN") == "wrong_mode"
    expect refusal("bo", "RULE spam") == "not_waiting"
    expect status("bo", "TAKE").starts_with("OK you have post 2")
  })
}
