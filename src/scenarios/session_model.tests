// Checks one moderator's connection against `Sitting`, a plain model of what it should remember.
import server/scenarios
import ../main { with_server }
import ../model { Choice, Person }
import ./helpers { refusal, run, send, status }

with scenarios

// ## The model

type EitherPost = Int where 1 <= it <= 2

type Move =
  | take_post(post: EitherPost, version: Choice)
  | report(post: EitherPost, version: Choice, reporter: Person)
  | rewrite(post: EitherPost)
  | rule(strikes: Bool)

type Moves = List<Move> where it.size <= 16

// What Ann's connection should remember.
data Sitting {
  reports: Set<(Int, Int, Person)> = Set(),
  taken: (Int, Int)? = none,  // the post and the version
  has_new_report: Bool = false,
  was_told: Bool = false,
}

// Each post has three versions, of which the first two wait. Ann takes version 1 of post 1.
fn Sitting.begin() -> Sitting {
  var sitting = Sitting {}
  for post in 1..=2 {
    run("forum", ["POST {post} 7 \"mal\" \"One\"", "EDIT {post} \"Two\"", "EDIT {post} \"Three\""])
    for version in 1..=2 { sitting.make(:report(post, version, :cy)) }
  }

  sitting.make(:take_post(1, 1))
  sitting
}

fn Sitting.make(edit self, move: Move) {
  match move {
    :take_post(post, version) => if status("ann", "TAKE {post} {version}").starts_with("OK ") {
      self = Sitting { reports: @reports, taken: (post, version) }
    }
    :report(post, version, reporter) => {
      run("forum", ["REPORT {post} {version} \"{reporter.name}\" \"Spam\""])
      is_new = @reports.add((post, version, reporter))
      if is_new and @taken is some((taken, _)) and taken == post { @has_new_report = true }
    }
    :rewrite(post) => run("forum", ["EDIT {post} \"After {@reports.size} reports\""])
    :rule(strikes) => @rule(if strikes { "RULE spam" } else { "DISMISS" })
  }
}

fn Sitting.rule(edit self, verdict: Str) {
  (post, version) = @taken else {
    expect refusal("ann", verdict) == "not_held"
    return
  }

  var judged = judged_versions(post)
  run("ann", [verdict])
  if @has_new_report and not @was_told {
    expect refusal("ann", "CONFIRM") == "new_reports"
    expect refusal("bo", "TAKE {post}") == "held"
    @was_told = true
  } else {
    expect status("ann", "CONFIRM") == "OK confirmed"
    judged.push(version)
    @taken = none
  }

  expect judged_versions(post) == judged
}

fn judged_versions(post: Int) -> List<Int> {
  send("forum", "CASE {post}").lines().filter_map(line => {
    ["version", number, "judged", ..] = line.words().list() else return none
    number.to_int()
  })
}

// ## The tests

test "a verdict is on the version taken, and is refused once if its post has new reports" (
  moves: Moves,
) {
  with_server(() => {
    var sitting = Sitting.begin()
    for move in moves { sitting.make(move) }
    for _ in 0..2 { sitting.rule("DISMISS") }
  })
}

// The commands come from HELP, so that this covers any that's added.
test "no command but a successful TAKE moves a verdict, or uses up its warning of new reports" {
  with_server(() => {
    var sitting = Sitting.begin()
    sitting.make(:report(1, 2, :bo))
    run("bo", ["TAKE 2"])
    arguments = each("", "1", "2", "1 2", "1 3", "1 4", "1 2 x", "2 1", "mal", "spam", "appeals")
    for line in send("ann", "HELP").lines() {
      command = line.words().first() else panic("HELP has no blank lines")
      if arguments == "" and command is "RELEASE" | "CONFIRM" | "QUIT" { continue }
      if command == "TAKE" and arguments is "" | "1" | "1 2" { continue }
      _ = send("ann", "{command} {arguments}")
    }

    run("ann", ["MODE reports"])
    for _ in 0..2 { sitting.rule("RULE spam") }
  })
}
