// These tests run the real main on a simulated network, disk and clock.
import time
import server/scenarios { checkpoint, send_sigterm, start }
import ./model { Choice, Model, Person, Step, author_of }
import ./scenarios/helpers {
  all_records, exchange, refusal, restart_after_power_loss, run, send, sign_in, status,
}

with scenarios

// Starts the server, with a connection for the forum and for Ann, Bo and Cy, under their names.
// A fourth moderator, Cy Lee, can sign in as "lee".
pub fn with_server(scenario: fn()) {
  settings: List<Text> = [
    "--listen",
    "127.0.0.1:8090",
    "FORUM_TOKEN=forum-0123456789abcdef",
    "MODERATORS=ann:ann-0123456789abcdef,bo:bo-0123456789abcdef,cy:cy-0123456789abcdef"
      + ",Cy Lee:lee-0123456789abcdef",
  ]
  scenarios.run(main, settings: settings, () => {
    for name in ["forum", "ann", "bo", "cy"] { sign_in(name, name) }
    scenario()
  })
}

// ## Signing in

test "the server doesn't start if two moderators share a token, or one's name isn't valid" {
  with_server(() => {
    send_sigterm()
    since = checkpoint()
    second = each(
      "bo:ann-0123456789abcdef",
      "{"b".repeat(129)}:bo-0123456789abcdef",
      "Cy  Lee:cy-0123456789abcdef",
      "Cy Lee :cy-0123456789abcdef",
      "Cy\u{a0}Lee:cy-0123456789abcdef",
    )
    start(["MODERATORS=ann:ann-0123456789abcdef,{second}"])
    expect since.exit_codes() == [2]
  })
}

test "the server doesn't start if the forum has a moderator's token" {
  with_server(() => {
    send_sigterm()
    since = checkpoint()
    start(["FORUM_TOKEN=ann-0123456789abcdef"])
    expect since.exit_codes() == [2]
  })
}

// ## Posts

test "a shutdown doesn't wait for an idle client" {
  with_server(() => {
    expect send("forum", `POST 1 7 "mal" "Hi"`) == "OK saved"
    since = checkpoint()
    send_sigterm()
    expect since.exit_codes() == [0]
    expect checkpoint().at - since.at < 1000
  })
}

// ## One moderator's connection, against a model

type EitherPost = Int where 1 <= it <= 2

type Move =
  | take_post(post: EitherPost, version: Choice)
  | report(post: EitherPost, version: Choice, reporter: Person)
  | rewrite(post: EitherPost)
  | rule(strikes: Bool)

type Moves = List<Move> where it.size <= 16

// What Ann's connection should remember.
data Sitting {
  reports: Set<(Int, Int, Person)> = Set(),
  taken: (Int, Int)? = none,  // the post and the version
  has_new_report: Bool = false,
  was_told: Bool = false,
}

// Each post has three versions, of which the first two wait. Ann takes version 1 of post 1.
fn Sitting.begin() -> Sitting {
  var sitting = Sitting {}
  for post in 1..=2 {
    run("forum", ["POST {post} 7 \"mal\" \"One\"", "EDIT {post} \"Two\"", "EDIT {post} \"Three\""])
    for version in 1..=2 { sitting.make(:report(post, version, :cy)) }
  }

  sitting.make(:take_post(1, 1))
  sitting
}

fn Sitting.make(edit self, move: Move) {
  match move {
    :take_post(post, version) => if status("ann", "TAKE {post} {version}").starts_with("OK ") {
      self = Sitting { reports: @reports, taken: (post, version) }
    }
    :report(post, version, reporter) => {
      run("forum", ["REPORT {post} {version} \"{reporter.name}\" \"Spam\""])
      is_new = @reports.add((post, version, reporter))
      if is_new and @taken is some((taken, _)) and taken == post { @has_new_report = true }
    }
    :rewrite(post) => run("forum", ["EDIT {post} \"After {@reports.size} reports\""])
    :rule(strikes) => @rule(if strikes { "RULE spam" } else { "DISMISS" })
  }
}

fn Sitting.rule(edit self, verdict: Str) {
  (post, version) = @taken else {
    expect refusal("ann", verdict) == "not_held"
    return
  }

  var judged = judged_versions(post)
  run("ann", [verdict])
  if @has_new_report and not @was_told {
    expect refusal("ann", "CONFIRM") == "new_reports"
    expect refusal("bo", "TAKE {post}") == "held"
    @was_told = true
  } else {
    expect status("ann", "CONFIRM") == "OK confirmed"
    judged.push(version)
    @taken = none
  }

  expect judged_versions(post) == judged
}

fn judged_versions(post: Int) -> List<Int> {
  send("forum", "CASE {post}").lines().filter_map(line => {
    ["version", number, "judged", ..] = line.words().list() else return none
    number.to_int()
  })
}

test "a verdict is on the version taken, and is refused once if its post has new reports" (
  moves: Moves,
) {
  with_server(() => {
    var sitting = Sitting.begin()
    for move in moves { sitting.make(move) }
    for _ in 0..2 { sitting.rule("DISMISS") }
  })
}

// The commands come from HELP, so that this covers any that's added.
test "no command but a successful TAKE moves a verdict, or uses up its warning of new reports" {
  with_server(() => {
    var sitting = Sitting.begin()
    sitting.make(:report(1, 2, :bo))
    run("bo", ["TAKE 2"])
    arguments = each("", "1", "2", "1 2", "1 3", "1 4", "1 2 x", "2 1", "mal", "spam", "appeals")
    for line in send("ann", "HELP").lines() {
      command = line.words().first() else panic("HELP has no blank lines")
      if arguments == "" and command is "RELEASE" | "CONFIRM" | "QUIT" { continue }
      if command == "TAKE" and arguments is "" | "1" | "1 2" { continue }
      _ = send("ann", "{command} {arguments}")
    }

    run("ann", ["MODE reports"])
    for _ in 0..2 { sitting.rule("RULE spam") }
  })
}

// ## Against the model

// Each step may be followed by a power failure.
type Steps = List<(Step, Bool)> where it.size <= 12

// Returns whether the step was accepted, which a wait always is.
fn send_step(step: Step) -> Bool {
  match step {
    :rewrite(post, text) => send("forum", "EDIT {post} \"{text.name}\"").starts_with("OK version ")
    :report(post, choice, reporter) => send(
      "forum",
      "REPORT {post_and_version(post, choice)} \"{reporter.name}\" \"Spam\"",
    ) == "OK reported"
    :judge(moderator, post, choice, rule) => {
      run("forum", ["REPORT {post} \"{moderator.name}\" \"Spam\""])
      verdict = if rule is some(broken) { "RULE {broken.name}" } else { "DISMISS" }
      try_ruling(moderator.name, "reports", post, verdict, choice)
    }
    :hear(moderator, post, overturns) => {
      _ = send("forum", "APPEAL {post} \"{author_of(post).name}\" \"Please\"")
      try_ruling(moderator.name, "appeals", post, if overturns { "OVERTURN" } else { "UPHOLD" })
    }
    :wait(pause) => {
      scenarios.move_clock(24h * pause.days)
      true
    }
  }
}

fn post_and_version(post: Int, choice: Int?) -> Text {
  if choice is some(version) { "{post} {version}" } else { "{post}" }
}

// It carries on after a refusal, as a careless moderator would.
fn try_ruling(moderator: Str, mode: Str, post: Int, verdict: Str, choice: Int? = none) -> Bool {
  for line in ["MODE {mode}", "TAKE {post_and_version(post, choice)}"] { _ = send(moderator, line) }
  shown = send(moderator, verdict)
  outcome = send(moderator, "CONFIRM").strip_suffix("OK confirmed") else return false
  expect shown == "{outcome}OK preview; CONFIRM applies it"
  expect send("forum", "CASE {post}").contains(" by {moderator} at ")
  true
}

// Returns a member's points, and how many days of suspension they have left.
fn standing_of(member: Person) -> (Int, Int) {
  answer = status("forum", "STANDING \"{member.name}\"").replace("=", " ")
  ["OK", "points", points, "suspended_until", until] = answer.words().list() else panic("refused")
  end = if until == "none" { Clock.now() } else { time.parse(until) else panic("not a time") }
  (points.to_int() else panic("not a number"), (end - Clock.now() + 12h) / 24h)
}

test "the server agrees with the model, and a power failure changes no record" (steps: Steps) {
  with_server(() => {
    var expected = Model {}
    for post in 0..=5 {
      run("forum", ["POST {post} 1 \"{author_of(post).name}\" \"hello\""])
    }

    for (step, loses_power) in steps {
      expect send_step(step) == expected.apply(step)
      if loses_power {
        records = all_records()
        restart_after_power_loss()
        expect all_records() == records
      }

      for member in Person.all { expect standing_of(member) == expected.standing(member) }
      for post in 0..=5 {
        expect (status("forum", "CASE {post}") == "OK reported")
          == (expected.waiting(post).size > 0)
      }
    }

    for member in Person.all {
      expect exchange("bo", "REPORTER {member.name}") == expected.reporter_pages(:bo, member)[0]
    }
  })
}
