// What breaking a rule costs, and the standing that the forum asks for.
import time
import server/scenarios
import ../main { with_server }
import ./helpers { clean_record, report, run, screen, send, status, strike }

with scenarios

test "a moderator can look up the rules" {
  with_server(() => {
    lines = send("ann", "RULES").lines().map(line => "{line}")
    expect lines[0] == "  off_topic: derailing a thread (1 point for 30 days)"
    expect lines[6] == "OK 6 rules"
  })
}

test "the forum sees a suspension begin and end, and the strikes expire" {
  with_server(() => {
    strike(1, "off_topic")
    strike(2, "spam")
    until = time.parse(
      status("forum", `STANDING "mal"`).trim_prefix("OK points=3 suspended_until=")
    ) else panic("Mal should be suspended")
    expect 24h - 2s < until - Clock.now() <= 24h

    scenarios.move_clock(24h)
    expect status("forum", `STANDING "mal"`) == "OK points=3 suspended_until=none"
    scenarios.move_clock(24h * 29)
    expect screen("ann", "STANDING mal") == """
        post 1: off_topic, 1 point, warning, given TIME, expired TIME
        post 2: spam, 2 points, 1-day suspension, given TIME, expires TIME
      OK points=2 suspended_until=none
      """
  })
}

test "neither a preview nor a dismissal affects the member" {
  with_server(() => {
    report(1, "mal")
    run("ann", ["TAKE", "RULE harassment"])
    expect send("forum", `STANDING "mal"`) == clean_record
    run("ann", ["DISMISS", "CONFIRM"])
    expect send("forum", `STANDING "mal"`) == clean_record
  })
}
