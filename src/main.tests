// These tests run the real main on a simulated network, disk and clock.
import tasks
import time
import server/scenarios { checkpoint, send_sigterm, set_disk_fault, start, write_bytes }
import ./model { Choice, Model, Person, Step, author_of }
import ./scenarios/helpers {
  all_records, appeal_to_bo, clean_record, confirm_at_once, exchange, refusal, report,
  restart_after_power_loss, run, screen, send, sign_in, status, strike,
}

with scenarios

// Starts the server, with a connection for the forum and for Ann, Bo and Cy, under their names.
// A fourth moderator, Cy Lee, can sign in as "lee".
pub fn with_server(scenario: fn()) {
  settings: List<Text> = [
    "--listen",
    "127.0.0.1:8090",
    "FORUM_TOKEN=forum-0123456789abcdef",
    "MODERATORS=ann:ann-0123456789abcdef,bo:bo-0123456789abcdef,cy:cy-0123456789abcdef"
      + ",Cy Lee:lee-0123456789abcdef",
  ]
  scenarios.run(main, settings: settings, () => {
    for name in ["forum", "ann", "bo", "cy"] { sign_in(name, name) }
    scenario()
  })
}

// ## Signing in

test "the server doesn't start if two moderators share a token, or one's name isn't valid" {
  with_server(() => {
    send_sigterm()
    since = checkpoint()
    second = each(
      "bo:ann-0123456789abcdef",
      "{"b".repeat(129)}:bo-0123456789abcdef",
      "Cy  Lee:cy-0123456789abcdef",
      "Cy Lee :cy-0123456789abcdef",
      "Cy\u{a0}Lee:cy-0123456789abcdef",
    )
    start(["MODERATORS=ann:ann-0123456789abcdef,{second}"])
    expect since.exit_codes() == [2]
  })
}

test "the server doesn't start if the forum has a moderator's token" {
  with_server(() => {
    send_sigterm()
    since = checkpoint()
    start(["FORUM_TOKEN=ann-0123456789abcdef"])
    expect since.exit_codes() == [2]
  })
}

test "a moderator can look up the rules" {
  with_server(() => {
    lines = send("ann", "RULES").lines().map(line => "{line}")
    expect lines[0] == "  off_topic: derailing a thread (1 point for 30 days)"
    expect lines[6] == "OK 6 rules"
  })
}

// ## Posts

test "a post that can't be saved is refused" {
  with_server(() => {
    set_disk_fault(:full)
    expect refusal("forum", `POST 1 7 "mal" "Hi"`) == "not_saved"
    set_disk_fault(:ok)
    expect send("forum", `POST 1 7 "mal" "Hello"`) == "OK saved"
  })
}

test "a shutdown doesn't wait for an idle client" {
  with_server(() => {
    expect send("forum", `POST 1 7 "mal" "Hi"`) == "OK saved"
    since = checkpoint()
    send_sigterm()
    expect since.exit_codes() == [0]
    expect checkpoint().at - since.at < 1000
  })
}

// ## Judging

test "a ruling that couldn't be saved is confirmed after a new preview" {
  with_server(() => {
    report(1, "mal")
    run("ann", ["TAKE", "RULE spam"])
    set_disk_fault(:full)
    expect refusal("ann", "CONFIRM") == "not_saved"
    set_disk_fault(:ok)
    expect refusal("ann", "CONFIRM") == "no_preview"
    run("ann", ["RULE spam", "CONFIRM"])
    expect status("forum", `STANDING "mal"`) == "OK points=2 suspended_until=none"
  })
}

// ## Standing

test "the forum sees a suspension begin and end, and the strikes expire" {
  with_server(() => {
    strike(1, "off_topic")
    strike(2, "spam")
    until = time.parse(
      status("forum", `STANDING "mal"`).trim_prefix("OK points=3 suspended_until=")
    ) else panic("Mal should be suspended")
    expect 24h - 2s < until - Clock.now() <= 24h

    scenarios.move_clock(24h)
    expect status("forum", `STANDING "mal"`) == "OK points=3 suspended_until=none"
    scenarios.move_clock(24h * 29)
    expect screen("ann", "STANDING mal") == """
        post 1: off_topic, 1 point, warning, given TIME, expired TIME
        post 2: spam, 2 points, 1-day suspension, given TIME, expires TIME
      OK points=2 suspended_until=none
      """
  })
}

test "neither a preview nor a dismissal affects the member" {
  with_server(() => {
    report(1, "mal")
    run("ann", ["TAKE", "RULE harassment"])
    expect send("forum", `STANDING "mal"`) == clean_record
    run("ann", ["DISMISS", "CONFIRM"])
    expect send("forum", `STANDING "mal"`) == clean_record
  })
}

// A save can outlast the connection that asked for it. Any change is answered after those before
// it, so this makes one that has no effect.
fn wait_for_saves() {
  sign_in("waiting", "cy")
  run("waiting", ["RELEASE"])
}

test "a strike whose connection is lost during a slow save isn't shown until it's on disk" {
  with_server(() => {
    report(1, "mal")
    run("ann", ["TAKE", "RULE spam"])
    set_disk_fault(:slow(2s))
    _ = write_bytes("ann", "CONFIRM\n", 100ms)
    scenarios.close("ann")
    expect send("forum", `STANDING "mal"`) == clean_record
    expect status("forum", "CASE 1") == "OK reported"

    wait_for_saves()
    expect status("forum", `STANDING "mal"`) == "OK points=2 suspended_until=none"
    expect status("forum", "CASE 1") == "OK struck"
  })
}

test "whatever fails, a strike is saved whole or not at all, and a confirmed one is kept" {
  with_server(() => {
    report(1, "mal")
    run("ann", ["TAKE", "RULE spam"])
    answer = simulate(() => status("ann", "CONFIRM"))

    wait_for_saves()
    sign_in("after", "ann")
    (standing, retake) = (status("after", "STANDING mal"), status("after", "TAKE 1"))
    was_saved =
      standing == "OK points=2 suspended_until=none" and retake.starts_with("ERR not_waiting")
    was_dropped = standing == clean_record and retake.starts_with("OK you have post 1")
    expect was_saved or was_dropped
    if answer == "OK confirmed" { expect was_saved }
    if answer.starts_with("ERR not_saved") { expect was_dropped }
  })
}

// ## Appeals

test "only the member who got a strike can appeal it, and only once" {
  with_server(() => {
    strike(1, "spam")
    expect status("forum", "CASE 1") == "OK struck"
    expect refusal("forum", `APPEAL 1 "dee" "Too harsh"`) == "no_strike"
    expect send("forum", `APPEAL 1 "mal" "It was a joke"`) == "OK appealed"
    expect refusal("forum", `APPEAL 1 "mal" "Please"`) == "appealed"
    expect screen("bo", "CASE 1") == """
        1 report
          dee: An advert
        judged by ann at TIME, spam, warning
        appealed at TIME
          mal: It was a joke
      OK appealed
      """
  })
}

test "a post with no strike can't be appealed" {
  with_server(() => {
    report(1, "mal")
    expect status("forum", "CASE 1") == "OK reported"
    expect refusal("forum", `APPEAL 1 "mal" "Please"`) == "no_strike"
    run("ann", ["TAKE", "DISMISS", "CONFIRM"])
    expect status("forum", "CASE 1") == "OK dismissed"
    expect refusal("forum", `APPEAL 1 "mal" "Please"`) == "no_strike"
    expect refusal("forum", `APPEAL 2 "mal" "Please"`) == "no_case"
  })
}

test "overturning a strike shrinks or removes the later suspensions" {
  with_server(() => {
    for at, rule in ["privacy", "spam", "rudeness"] { strike(at + 1, rule) }
    scenarios.move_clock(24h * 2)
    appeal_to_bo(1)
    expect screen("bo", "OVERTURN") == """
        strike against mal for post 1 is removed
        post 2: 7-day suspension disappears, leaving a warning
        post 3: 7-day suspension shrinks to 1 day
        before: points=7 suspended_until=TIME
        after:  points=3 suspended_until=none
      OK preview; CONFIRM applies it
      """
    expect status("forum", `STANDING "mal"`).starts_with("OK points=7")

    run("bo", ["CONFIRM"])
    expect screen("forum", `STANDING "mal"`) == """
        post 2: spam, 2 points, warning, given TIME, expires TIME
        post 3: rudeness, 1 point, 1-day suspension, given TIME, expires TIME
      OK points=3 suspended_until=none
      """
    expect screen("forum", "CASE 1").ends_with("  overturned by bo at TIME\nOK overturned")
  })
}

test "whoever hears an appeal sees the penalty that was confirmed, even if it has since shrunk" {
  with_server(() => {
    strike(1, "spam")
    strike(2, "piracy")
    appeal_to_bo(1)
    run("bo", ["OVERTURN", "CONFIRM"])
    run("forum", [`APPEAL 2 "mal" "It was my own key"`])
    run("cy", ["MODE appeals"])
    expect screen("cy", "TAKE") == """
        thread 2
        > 2 mal: Buy my pills
        1 report
          dee: An advert
        judged by ann at TIME, piracy, 3-day suspension
        appealed at TIME
          mal: It was my own key
      OK you have post 2; OVERTURN, UPHOLD or RELEASE
      """
  })
}

test "a hearing is final, whichever way it goes" {
  with_server(() => {
    (verdict, stage, points) = each(("UPHOLD", "upheld", 2), ("OVERTURN", "overturned", 0))
    strike(1, "spam")
    appeal_to_bo(1)
    run("bo", [verdict, "CONFIRM"])

    run("forum", [`REPORT 1 "eve" "Still spam"`])
    expect refusal("forum", `APPEAL 1 "mal" "Please"`) == "appealed"
    for mode in ["reports", "appeals"] {
      run("cy", ["MODE {mode}"])
      expect refusal("cy", "TAKE 1") == "not_waiting"
    }

    expect status("forum", "CASE 1") == "OK {stage}"
    expect status("forum", `STANDING "mal"`) == "OK points={points} suspended_until=none"
  })
}

test "an appeal is kept from the moderator who decided, and from the one who appeals" {
  with_server(() => {
    report(1, "bo")
    run("ann", ["TAKE", "RULE spam", "CONFIRM"])
    run("forum", [`APPEAL 1 "bo" "It was a joke"`])
    for (name, reason) in [("ann", "own_decision"), ("bo", "own_post")] {
      run(name, ["MODE appeals"])
      expect refusal(name, "TAKE") == "queue_empty"
      expect refusal(name, "TAKE 1") == reason
      expect refusal(name, "OVERTURN") == "not_held"
    }

    run("cy", ["MODE appeals"])
    expect status("cy", "QUEUE") == "OK 1 waiting for you"
    expect status("cy", "TAKE") == "OK you have post 1; OVERTURN, UPHOLD or RELEASE"
  })
}

test "a post with the lowest or the highest number can be struck and overturned" {
  with_server(() => {
    post = each(0, Int.max_value())
    strike(post, "spam")
    appeal_to_bo(post)
    run("bo", ["OVERTURN", "CONFIRM"])
    expect send("forum", `STANDING "mal"`) == clean_record
  })
}

test "when a strike is overturned as another is confirmed, one needs a new preview" {
  with_server(() => {
    strike(1, "spam")
    report(2, "mal")
    appeal_to_bo(1)
    run("ann", ["TAKE", "RULE spam"])
    run("bo", ["OVERTURN"])
    answers = confirm_at_once(["ann", "bo"])
    expect answers[0].starts_with("ERR stale") and answers[1] == "OK confirmed"
  })
}

test "when an appeal is upheld and overturned at once, only the confirmed verdict is applied" {
  with_server(() => {
    strike(1, "spam")
    appeal_to_bo(1)
    sign_in("laptop", "bo")
    run("bo", ["UPHOLD"])
    run("laptop", ["MODE appeals", "TAKE", "OVERTURN"])
    answers = simulate(only: [], () => tasks.map(["bo", "laptop"], name => status(name, "CONFIRM")))
    (loser, stage, points) = if answers[0] == "OK confirmed" {
      (1, "upheld", 2)
    } else {
      (0, "overturned", 0)
    }

    expect answers[1 - loser] == "OK confirmed" and answers[loser].starts_with("ERR not_waiting")
    expect status("forum", "CASE 1") == "OK {stage}"
    expect status("forum", `STANDING "mal"`) == "OK points={points} suspended_until=none"
  })
}

test "whatever fails, a strike is overturned whole or not at all" {
  with_server(() => {
    strike(1, "spam")
    appeal_to_bo(1)
    run("bo", ["OVERTURN"])
    answer = simulate(() => status("bo", "CONFIRM"))

    wait_for_saves()
    sign_in("after", "forum")
    (stage, standing) = (status("after", "CASE 1"), status("after", `STANDING "mal"`))
    was_saved = stage == "OK overturned" and standing == clean_record
    was_dropped = stage == "OK appealed" and standing == "OK points=2 suspended_until=none"
    expect was_saved or (was_dropped and answer != "OK confirmed")
  })
}

// ## One moderator's connection, against a model

type EitherPost = Int where 1 <= it <= 2

type Move =
  | take_post(post: EitherPost, version: Choice)
  | report(post: EitherPost, version: Choice, reporter: Person)
  | rewrite(post: EitherPost)
  | rule(strikes: Bool)

type Moves = List<Move> where it.size <= 16

// What Ann's connection should remember.
data Sitting {
  reports: Set<(Int, Int, Person)> = Set(),
  taken: (Int, Int)? = none,  // the post and the version
  has_new_report: Bool = false,
  was_told: Bool = false,
}

// Each post has three versions, of which the first two wait. Ann takes version 1 of post 1.
fn Sitting.begin() -> Sitting {
  var sitting = Sitting {}
  for post in 1..=2 {
    run("forum", ["POST {post} 7 \"mal\" \"One\"", "EDIT {post} \"Two\"", "EDIT {post} \"Three\""])
    for version in 1..=2 { sitting.make(:report(post, version, :cy)) }
  }

  sitting.make(:take_post(1, 1))
  sitting
}

fn Sitting.make(edit self, move: Move) {
  match move {
    :take_post(post, version) => if status("ann", "TAKE {post} {version}").starts_with("OK ") {
      self = Sitting { reports: @reports, taken: (post, version) }
    }
    :report(post, version, reporter) => {
      run("forum", ["REPORT {post} {version} \"{reporter.name}\" \"Spam\""])
      is_new = @reports.add((post, version, reporter))
      if is_new and @taken is some((taken, _)) and taken == post { @has_new_report = true }
    }
    :rewrite(post) => run("forum", ["EDIT {post} \"After {@reports.size} reports\""])
    :rule(strikes) => @rule(if strikes { "RULE spam" } else { "DISMISS" })
  }
}

fn Sitting.rule(edit self, verdict: Str) {
  (post, version) = @taken else {
    expect refusal("ann", verdict) == "not_held"
    return
  }

  var judged = judged_versions(post)
  run("ann", [verdict])
  if @has_new_report and not @was_told {
    expect refusal("ann", "CONFIRM") == "new_reports"
    expect refusal("bo", "TAKE {post}") == "held"
    @was_told = true
  } else {
    expect status("ann", "CONFIRM") == "OK confirmed"
    judged.push(version)
    @taken = none
  }

  expect judged_versions(post) == judged
}

fn judged_versions(post: Int) -> List<Int> {
  send("forum", "CASE {post}").lines().filter_map(line => {
    ["version", number, "judged", ..] = line.words().list() else return none
    number.to_int()
  })
}

test "a verdict is on the version taken, and is refused once if its post has new reports" (
  moves: Moves,
) {
  with_server(() => {
    var sitting = Sitting.begin()
    for move in moves { sitting.make(move) }
    for _ in 0..2 { sitting.rule("DISMISS") }
  })
}

// The commands come from HELP, so that this covers any that's added.
test "no command but a successful TAKE moves a verdict, or uses up its warning of new reports" {
  with_server(() => {
    var sitting = Sitting.begin()
    sitting.make(:report(1, 2, :bo))
    run("bo", ["TAKE 2"])
    arguments = each("", "1", "2", "1 2", "1 3", "1 4", "1 2 x", "2 1", "mal", "spam", "appeals")
    for line in send("ann", "HELP").lines() {
      command = line.words().first() else panic("HELP has no blank lines")
      if arguments == "" and command is "RELEASE" | "CONFIRM" | "QUIT" { continue }
      if command == "TAKE" and arguments is "" | "1" | "1 2" { continue }
      _ = send("ann", "{command} {arguments}")
    }

    run("ann", ["MODE reports"])
    for _ in 0..2 { sitting.rule("RULE spam") }
  })
}

// ## Against the model

// Each step may be followed by a power failure.
type Steps = List<(Step, Bool)> where it.size <= 12

// Returns whether the step was accepted, which a wait always is.
fn send_step(step: Step) -> Bool {
  match step {
    :rewrite(post, text) => send("forum", "EDIT {post} \"{text.name}\"").starts_with("OK version ")
    :report(post, choice, reporter) => send(
      "forum",
      "REPORT {post_and_version(post, choice)} \"{reporter.name}\" \"Spam\"",
    ) == "OK reported"
    :judge(moderator, post, choice, rule) => {
      run("forum", ["REPORT {post} \"{moderator.name}\" \"Spam\""])
      verdict = if rule is some(broken) { "RULE {broken.name}" } else { "DISMISS" }
      try_ruling(moderator.name, "reports", post, verdict, choice)
    }
    :hear(moderator, post, overturns) => {
      _ = send("forum", "APPEAL {post} \"{author_of(post).name}\" \"Please\"")
      try_ruling(moderator.name, "appeals", post, if overturns { "OVERTURN" } else { "UPHOLD" })
    }
    :wait(pause) => {
      scenarios.move_clock(24h * pause.days)
      true
    }
  }
}

fn post_and_version(post: Int, choice: Int?) -> Text {
  if choice is some(version) { "{post} {version}" } else { "{post}" }
}

// It carries on after a refusal, as a careless moderator would.
fn try_ruling(moderator: Str, mode: Str, post: Int, verdict: Str, choice: Int? = none) -> Bool {
  for line in ["MODE {mode}", "TAKE {post_and_version(post, choice)}"] { _ = send(moderator, line) }
  shown = send(moderator, verdict)
  outcome = send(moderator, "CONFIRM").strip_suffix("OK confirmed") else return false
  expect shown == "{outcome}OK preview; CONFIRM applies it"
  expect send("forum", "CASE {post}").contains(" by {moderator} at ")
  true
}

// Returns a member's points, and how many days of suspension they have left.
fn standing_of(member: Person) -> (Int, Int) {
  answer = status("forum", "STANDING \"{member.name}\"").replace("=", " ")
  ["OK", "points", points, "suspended_until", until] = answer.words().list() else panic("refused")
  end = if until == "none" { Clock.now() } else { time.parse(until) else panic("not a time") }
  (points.to_int() else panic("not a number"), (end - Clock.now() + 12h) / 24h)
}

test "the server agrees with the model, and a power failure changes no record" (steps: Steps) {
  with_server(() => {
    var expected = Model {}
    for post in 0..=5 {
      run("forum", ["POST {post} 1 \"{author_of(post).name}\" \"hello\""])
    }

    for (step, loses_power) in steps {
      expect send_step(step) == expected.apply(step)
      if loses_power {
        records = all_records()
        restart_after_power_loss()
        expect all_records() == records
      }

      for member in Person.all { expect standing_of(member) == expected.standing(member) }
      for post in 0..=5 {
        expect (status("forum", "CASE {post}") == "OK reported")
          == (expected.waiting(post).size > 0)
      }
    }

    for member in Person.all {
      expect exchange("bo", "REPORTER {member.name}") == expected.reporter_pages(:bo, member)[0]
    }
  })
}
