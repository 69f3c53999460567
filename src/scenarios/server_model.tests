// Runs generated steps and power failures through the whole server, and compares its answers with
// those of the plain model in src/model.tests.
import time
import server/scenarios
import ../main { with_server }
import ../model { Model, Person, Step, author_of }
import ./helpers { all_records, exchange, restart_after_power_loss, run, send, status }

with scenarios

// Each step may be followed by a power failure.
type Steps = List<(Step, Bool)> where it.size <= 12

// Returns whether the step was accepted, which a wait always is.
fn send_step(step: Step) -> Bool {
  match step {
    :rewrite(post, text) => send("forum", "EDIT {post} \"{text.name}\"").starts_with("OK version ")
    :report(post, choice, reporter) => send(
      "forum",
      "REPORT {post_and_version(post, choice)} \"{reporter.name}\" \"Spam\"",
    ) == "OK reported"
    :judge(moderator, post, choice, rule) => {
      run("forum", ["REPORT {post} \"{moderator.name}\" \"Spam\""])
      verdict = if rule is some(broken) { "RULE {broken.name}" } else { "DISMISS" }
      try_ruling(moderator.name, "reports", post, verdict, choice)
    }
    :hear(moderator, post, overturns) => {
      _ = send("forum", "APPEAL {post} \"{author_of(post).name}\" \"Please\"")
      try_ruling(moderator.name, "appeals", post, if overturns { "OVERTURN" } else { "UPHOLD" })
    }
    :wait(pause) => {
      scenarios.move_clock(24h * pause.days)
      true
    }
  }
}

fn post_and_version(post: Int, choice: Int?) -> Text {
  if choice is some(version) { "{post} {version}" } else { "{post}" }
}

// It carries on after a refusal, as a careless moderator would.
fn try_ruling(moderator: Str, mode: Str, post: Int, verdict: Str, choice: Int? = none) -> Bool {
  for line in ["MODE {mode}", "TAKE {post_and_version(post, choice)}"] { _ = send(moderator, line) }
  shown = send(moderator, verdict)
  outcome = send(moderator, "CONFIRM").strip_suffix("OK confirmed") else return false
  expect shown == "{outcome}OK preview; CONFIRM applies it"
  expect send("forum", "CASE {post}").contains(" by {moderator} at ")
  true
}

// Returns a member's points, and how many days of suspension they have left.
fn standing_of(member: Person) -> (Int, Int) {
  answer = status("forum", "STANDING \"{member.name}\"").replace("=", " ")
  ["OK", "points", points, "suspended_until", until] = answer.words().list() else panic("refused")
  end = if until == "none" { Clock.now() } else { time.parse(until) else panic("not a time") }
  (points.to_int() else panic("not a number"), (end - Clock.now() + 12h) / 24h)
}

test "the server agrees with the model, and a power failure changes no record" (steps: Steps) {
  with_server(() => {
    var expected = Model {}
    for post in 0..=5 {
      run("forum", ["POST {post} 1 \"{author_of(post).name}\" \"hello\""])
    }

    for (step, loses_power) in steps {
      expect send_step(step) == expected.apply(step)
      if loses_power {
        records = all_records()
        restart_after_power_loss()
        expect all_records() == records
      }

      for member in Person.all { expect standing_of(member) == expected.standing(member) }
      for post in 0..=5 {
        expect (status("forum", "CASE {post}") == "OK reported")
          == (expected.waiting(post).size > 0)
      }
    }

    for member in Person.all {
      expect exchange("bo", "REPORTER {member.name}") == expected.reporter_pages(:bo, member)[0]
    }
  })
}
