// What the scenario tests share. They run the real main on a simulated network, disk and clock,
// inside `with_server` from src/main.tests.
import tasks
import server/scenarios { power_loss, start, write_bytes }
import ../model { Person }
import ../reply

// The reply to STANDING for a member with no strikes.
pub const clean_record = "OK points=0 suspended_until=none"

// The reply to REPORTER for a member with no reports.
pub const empty_record = "  0 reports, 0 dismissed\nOK page 1 of 1"

// ## Sending a line

pub fn sign_in(connection: Str, name: Str) {
  expect send(connection, "LOGIN {name}-0123456789abcdef").starts_with("OK signed in")
}

// Sends a line on the named connection, which stays open, and returns the whole reply.
pub fn exchange(connection: Str, line: Str) -> Text {
  write_bytes(connection, "{line}\n", 10s).bytes().utf8_lossy()
}

// The same, without the last line break, for tests in which no member writes part of a token.
pub fn send(connection: Str, line: Str) -> Text {
  answer = exchange(connection, line)
  expect not answer.contains("0123456789abcdef")  // No reply gives away a token.
  answer.trim_end()
}

// Sends a line, and returns the name of the refusal, or else the whole reply.
pub fn refusal(connection: Str, line: Str) -> Text {
  answer = send(connection, line)
  if answer.words().list() is ["ERR", name, ..] { name } else { answer }
}

// Sends a line, and returns the last line of the reply.
pub fn status(connection: Str, line: Str) -> Text {
  "{send(connection, line).lines().last() else ""}"
}

// Like `send`, but with TIME in place of each time in the reply.
pub fn screen(connection: Str, line: Str) -> Text {
  var text = send(connection, line)
  for word in copy text.replace("=", " ").words().map(word => "{word.trim_chars(",")}") {
    if word.size == 20 and word.ends_with("Z") { text = text.replace(word, "TIME") }
  }

  text
}

// Sends lines that all have to be accepted.
pub fn run(connection: Str, lines: [Str]) {
  for line in lines {
    answer = send(connection, line)
    expect answer.starts_with("OK ") or answer.contains("\nOK ")
  }
}

// Returns the last lines of the replies, in sorted order.
pub fn confirm_at_once(connections: [Str]) -> List<Text> {
  simulate(only: [], () => tasks.map(connections, name => status(name, "CONFIRM"))).sorted()
}

// Sends a line with a valid post right behind it, and expects that neither is run.
pub fn expect_cut_off(line: Str) {
  answer = write_bytes("forum", "{line}\nPOST 9 7 \"mal\" \"Hi\"\n", 1s)
  expect answer.bytes().utf8_lossy() == "ERR usage that command takes other arguments\n"
  expect answer.is_closed()
  expect refusal("bo", "CONTEXT 9") == "no_post"
}

// Writes a JSON string in its longest form, with every character escaped.
pub fn escaped(text: Str) -> Text {
  var units = List<Int>()
  for c in text.chars {
    above = Int(c) - 0x10000
    if above < 0 {
      units.push(Int(c))
    } else {
      units.extend([0xd800 + above / 1_024, 0xdc00 + above % 1_024])
    }
  }

  "\"{units.map(unit => "\\u{unit.hex(4)}").join("")}\""
}

// ## Setting up a case

// Has the forum send a post, and a report of it.
pub fn report(post: Int, author: Str) {
  run("forum", [
    "POST {post} {post} \"{author}\" \"Buy my pills\"",
    "REPORT {post} \"dee\" \"An advert\"",
  ])
}

// Has the forum send Mal's post 1, with this many versions and a report of each.
pub fn report_versions(count: Int) {
  report(1, "mal")
  for version in 2..=count {
    run("forum", ["EDIT 1 \"Text {version}\"", `REPORT 1 "dee" "Spam"`])
  }
}

// Has Ann give Mal a strike for a new post.
pub fn strike(post: Int, rule: Str) {
  report(post, "mal")
  run("ann", ["TAKE {post}", "RULE {rule}", "CONFIRM"])
}

// Has Mal appeal against a strike, and Bo take the appeal.
pub fn appeal_to_bo(post: Int) {
  run("forum", ["APPEAL {post} \"mal\" \"It was a joke\""])
  run("bo", ["MODE appeals", "TAKE"])
}

// ## The clock, the power and the records

// Moves the clock on to the start of an hour, and returns that time as a reply would show it.
pub fn next_hour() -> Text {
  hour = Clock.now().round_down(1h) + 1h
  scenarios.move_clock(hour - Clock.now())
  reply.time_text(hour)
}

pub fn restart_after_power_loss() {
  power_loss()
  start([])
  for name in ["forum", "ann", "bo", "cy"] {
    scenarios.close(name)
    sign_in(name, name)
  }
}

// Reads the cases of posts 0 to 5, a thread, the queue and each moderator's standing, so that a
// test can check that none of them changes.
pub fn all_records() -> List<Text> {
  List.filled_by(6, post => send("forum", "CASE {post}"))
    + [send("ann", "CONTEXT 3"), send("ann", "MODE reports\nQUEUE")]
    + Person.all.map(member => send("forum", "STANDING \"{member.name}\""))
}
