// Runs the built server over real sockets, with the largest posts, a pile of reports, a very long
// history, thousands of versions, a very busy reporter, full memory, restarts and old data. It
// starts in an empty folder, with PROGRAM and PORT set.
import exec
import io
import net
import settings

const report_count = 500
const strike_count = 1_000
const backlog_size = 500
const version_count = 5_000
const busy = "ERR busy the server is busy, so try again later"

// Each of these posts is alone in its thread, and has as many line breaks as its number.
const shorter_posts = [65_536, 16_384, 8_192, 6_000, 4_096, 3_000]

// The last build that refused edits saved this. Post 1 is dismissed, 2 is struck, 3 is reported and
// 4 is appealed. The zeros that padded state.1 have been cut off.
const data_before_edits = embed "data_before_edits/"

// The last build without REPORTER saved this, which has Dee's report of post 1 and its dismissal.
const data_before_reporter = embed "data_before_reporter/"

// Each scenario has a data folder of its own, so any can run alone. They're defined in this order.
fn main() {
  port = settings.port("PORT") else panic("PORT isn't set")
  grow_until_memory_is_full(port)
  read_with_full_memory(port)
  ask_for_largest_replies_with_full_memory(port)
  judge_one_of_many_versions(port)
  look_up_busy_reporter(port)
  upgrade_old_data(port)
  look_up_reporter_in_old_data(port)
}

// ## One forum that grows, across restarts

// Three servers use one folder in turn. The second and the third need what the first has saved.
fn grow_until_memory_is_full(port: net.Port) {
  with_server(port, "1G", folder: "growing", work: () => {
    (forum, ann, bo) = (sign_in(port, "forum"), sign_in(port, "ann"), sign_in(port, "bo"))
    judge_largest_case(forum, ann)
    overturn_first_of_many(forum, ann, bo)
  })

  with_server(
    port,
    "1G",
    folder: "growing",
    work: () => read_long_history_on_many_connections(port),
  )

  with_server(port, "64M", folder: "growing", work: () => {
    (forum, ann, bo) = (sign_in(port, "forum"), sign_in(port, "ann"), sign_in(port, "bo"))
    work_with_full_memory(forum, ann, bo)
  })
}

fn judge_largest_case(forum: net.Conn, ann: net.Conn) {
  // Each of these bytes takes six as it's sent, and nine as it's shown.
  (body, reason) = (`\u000a`.repeat(65_536), `\u000a`.repeat(8_192))
  for post in 1..=7 {
    ask(forum, "POST {post} 1 \"{"z".repeat(128)}\" \"{body}\"", "OK saved")
    ask(forum, "EDIT {post} \"{body.trim_suffix(`\u000a`)}x\"", "OK version 2")
  }

  for i in 0..report_count {
    ask(forum, "REPORT 4 \"member-{i}\" \"{reason}\"", "OK reported")
  }

  pages = report_count / 20
  for page in 1..=pages { ask(ann, "REPORTS 4 {page}", "OK page {page} of {pages}") }
  judge(ann, 4)
  ask(forum, "STANDING \"{"z".repeat(128)}\"", "OK points=2 suspended_until=none")
}

fn overturn_first_of_many(forum: net.Conn, ann: net.Conn, bo: net.Conn) {
  for post in 100..100 + strike_count { report(forum, post, "mal") }
  ask(ann, "QUEUE", "OK over 20 waiting for you")
  for post in 100..100 + strike_count { judge(ann, post) }

  ask(forum, "APPEAL 100 \"mal\" \"{"x".repeat(8_192)}\"", "OK appealed")
  hear(bo, 100, "OVERTURN")
}

// Mal has the strikes that `overturn_first_of_many` left.
fn read_long_history_on_many_connections(port: net.Port) {
  var clients = List<net.Conn>()
  for _ in 0..100 { clients.push(sign_in(port, "forum")) }
  for client in clients {
    ask(client, `STANDING "mal"`, "OK points={2 * (strike_count - 1)} ")
  }
}

// Whatever members send, the moderators can make every kind of change, for their whole backlog.
// It needs post 4 from `judge_largest_case`, and the posts from `overturn_first_of_many`.
fn work_with_full_memory(forum: net.Conn, ann: net.Conn, bo: net.Conn) {
  (appealed, struck, reported) = (backlog(5_000), backlog(6_000), backlog(7_000))
  for post in appealed + struck + reported { report(forum, post, "member-{post}") }
  for post in appealed + struck { judge(ann, post) }
  for post in appealed {
    ask(forum, "APPEAL {post} \"member-{post}\" \"Please\"", "OK appealed")
  }

  // This post's case comes after the backlog, with as many versions waiting.
  report(forum, 8_000, "mal")
  for version in 2..=backlog_size {
    ask(forum, "EDIT 8000 \"Text {version}\"", "OK version {version}")
    ask(forum, `REPORT 8000 "dee" "Spam"`, "OK reported")
  }

  fill_memory(forum, (number, text) => [
    "POST {number} 3 \"zed\" \"{text}\"",
    "EDIT 100 \"{text}{number}\"",  // The same text again would add nothing.
    "REPORT 4 \"member-{number}\" \"{text}\"",
  ])

  // Dee has reported Mal's long history, the three backlogs and each version of post 8000.
  last_page = (strike_count + 4 * backlog_size) / 20
  ask(ann, "REPORTER dee {last_page}", "OK page {last_page} of {last_page}")
  ask(ann, "REPORTS 4 10", "OK page 10 of ")
  for post in struck {
    _ = status(forum, "APPEAL {post} \"member-{post}\" \"{"x".repeat(8_192)}\"")
  }

  for post in reported {
    ask(ann, "TAKE {post}", "OK you have post {post};")
    ask(ann, "RELEASE", "OK you have no case")
    judge(ann, post, if post % 2 == 0 { "DISMISS" } else { "RULE spam" })
  }

  for _ in 1..backlog_size { judge(ann, 8_000, "DISMISS") }
  judge(ann, 8_000)
  for post in appealed {
    hear(bo, post, if post % 2 == 0 { "OVERTURN" } else { "UPHOLD" })
  }

  for post in appealed + reported {
    ask(forum, "STANDING \"member-{post}\"", "OK points={2 * (post % 2)} suspended_until=none")
  }
}

fn backlog(first_post: Int) -> List<Int> { List.filled_by(backlog_size, at => first_post + at) }

// ## Reading with memory full

fn read_with_full_memory(port: net.Port) {
  with_server(port, "128M", folder: "reading", work: () => {
    (forum, ann) = (sign_in(port, "forum"), sign_in(port, "ann"))
    ask(forum, "POST 1 1 \"mal\" \"{`\n`.repeat(32_768)}\"", "OK saved")
    ask(forum, `POST 2 2 "mal" "x"`, "OK saved")
    context = send(ann, "CONTEXT 1")

    fill_memory(forum, (number, text) => ["REPORT 2 \"member-{number}\" \"{text}\""])
    for _ in 0..3 { expect_reply(ann, "CONTEXT 1", context) }
    ask(ann, "TAKE 2", "OK you have post 2;")
    judge(ann, 2, "DISMISS")
  })
}

fn ask_for_largest_replies_with_full_memory(port: net.Port) {
  with_server(port, "128M", folder: "largest", work: () => {
    forum = sign_in(port, "forum")
    save_largest_records(forum, sign_in(port, "ann"))
    for post in shorter_posts {
      ask(forum, "POST {post} {post} \"zed\" \"{`\n`.repeat(post)}\"", "OK saved")
    }

    requests: List<(Literal, Str)> = [
      ("ann", "TAKE 4"),
      ("ann", "CONTEXT 4"),
      ("ann", "CASE 4"),
      ("ann", "REPORTS 4"),
      ("ann", "REPORTER zoe"),
      ("ann", "STANDING mal"),
      ("ann", "QUEUE"),
      ("ann", "HELP"),
      ("ann", "RULES"),
      ("forum", "CASE 4"),
      ("forum", `STANDING "mal"`),
    ]
    replies = requests.map(((name, line)) => send(sign_in(port, name), line))

    // No reply above shows this post's reports.
    fill_memory(forum, (number, text) => ["REPORT 100 \"member-{number}\" \"{text}\""])
    for at, (name, line) in requests {
      expect_reply(sign_in(port, name), line, replies[at])
      refusals = ask_in_a_crowd(port, name, line, replies[at])
      if line == "TAKE 4" and refusals == 0 { panic("the crowd didn't use up the memory") }
    }

    pile_up_unread_replies(port)
  })
}

// Mal gets a long history. Post 4, its context and all of Zoe's reports are the longest there are.
fn save_largest_records(forum: net.Conn, ann: net.Conn) {
  for post in 100..100 + strike_count {
    report(forum, post, "mal")
    judge(ann, post)
  }

  (body, reason) = (`\n`.repeat(65_536), `\n`.repeat(8_192))
  for post in 1..=20 { ask(forum, "POST {post} 1 \"zed\" \"{body}\"", "OK saved") }
  for number in 1..=20 {
    ask(forum, "REPORT {number} \"zoe\" \"{reason}\"", "OK reported")
    ask(forum, "REPORT 4 \"member-{number}\" \"{reason}\"", "OK reported")
  }
}

// Each client stops reading once its reply has begun, so the server has to hold them all at once.
// Returns how many were told that it's busy.
fn ask_in_a_crowd(port: net.Port, name: Literal, line: Str, expected: Str) -> Int {
  var clients = List<(net.Conn, List<u8>)>(), refusals = 0
  for _ in 0..20 {
    client = sign_in(port, name)
    client.add("{line}\n".bytes)
    beginning = next_bytes(client)
    clients.push((client, beginning))
  }

  for (client, beginning) in clients {
    answer = read_reply(client, beginning)
    is_busy = answer == busy
    if is_busy { refusals += 1 } else if answer != expected { panic("{line} got a wrong reply") }

    // The connection is still open, and a TAKE that was refused has chosen nothing to rule on.
    ask(client, `STANDING "zed"`, "OK points=0 ")
    if line.starts_with("TAKE") {
      ask(client, "DISMISS", if is_busy { "ERR not_held" } else { "OK preview" })
    }
  }

  refusals
}

// Clients ask for ever shorter replies and don't read them, until there's room to build one but not
// to send it.
fn pile_up_unread_replies(port: net.Port) {
  // The server takes 64 connections at 128M. This leaves some for those that are open or closing.
  max_clients = 55

  // Each client asks for more than this many bytes, or its socket's own buffer would take them all.
  bytes_to_stall = 500_000

  var lines: List<Text> = ["CONTEXT 4", "CASE 4"]
  for post in shorter_posts { lines.push("CONTEXT {post}") }
  replies = lines.map(line => send(sign_in(port, "ann"), line))
  var clients = List<(net.Conn, List<u8>, Int)>(), at = 0
  while at < lines.size and clients.size < max_clients {
    client = sign_in(port, "ann")
    client.add("{"{lines[at]}\n".repeat(1 + bytes_to_stall / replies[at].size)}QUIT\n".bytes)
    beginning = next_bytes(client)
    is_busy = beginning.starts_with("ERR")
    clients.push((client, beginning, at))
    if is_busy { at += 1 }
  }

  for (client, beginning, asked) in clients {
    var received = copy beginning
    while not received.ends_with("OK bye\n") { received.extend(next_bytes(client)) }
    rest = received.replace("{replies[asked]}\n", "").replace("{busy}\n", "")
    if rest != "OK bye\n" { panic("{lines[asked]} got a wrong reply") }
  }
}

// ## Thousands of versions

fn judge_one_of_many_versions(port: net.Port) {
  with_server(port, "1G", folder: "versions", crashes: true, work: () => {
    (forum, bo) = (sign_in(port, "forum"), sign_in(port, "bo"))
    ask(forum, `POST 8 13 "mal" "Text 1"`, "OK saved")
    for version in 1..version_count {
      ask(forum, `REPORT 8 "dee" "Spam"`, "OK reported")
      ask(forum, "EDIT 8 \"Text {version + 1}\"", "OK version {version + 1}")
    }

    expect_quickly(forum, "EDIT 8 \"Text {version_count}\"", "OK version {version_count}")
    expect_quickly(forum, `REPORT 8 "dee" "Spam"`, "OK reported")
    expect_quickly(forum, `POST 8 13 "mal" "Text 2"`, "OK saved")
    expect_quickly(bo, "TAKE 8 {version_count}", " 19, 20 and 4,979 more\nOK ")
    expect_quickly(bo, "TAKE 8", "> 8 mal (version 1 of {version_count}): Text 1\n")
    others = List.filled_by(20, at => "{at + 2}").join(", ")
    expect_quickly(bo, "TAKE 8", "\n  other versions waiting: {others} and 4,979 more\nOK ")
    expect_quickly(bo, "DISMISS", "OK preview")
    expect_quickly(bo, "CONFIRM", "OK confirmed")
  })

  with_server(port, "1G", folder: "versions", work: () => {
    bo = sign_in(port, "bo")
    expect_quickly(bo, "TAKE 8", "> 8 mal (version 2 of {version_count}): Text 2\n")
    expect_quickly(bo, "CONTEXT 8 1", "> 8 mal (version 1 of {version_count}): Text 1\n")
  })
}

// ## A very busy reporter

fn look_up_busy_reporter(port: net.Port) {
  with_server(port, "1G", folder: "reporter", work: () => {
    (forum, bo) = (sign_in(port, "forum"), sign_in(port, "bo"))
    report(forum, 0, "mal")
    for post in 1..=20_000 {
      ask(forum, "POST {post} 3 \"sam\" \"Hello\"", "OK saved")
      ask(forum, "REPORT {post} \"lou\" \"Spam\"", "OK reported")
    }

    listed = List.filled_by(20, at => "  post {19_981 + at} by sam, waiting: Spam\n").join("")
    last_page = "  20,000 reports, 0 dismissed\n{listed}OK page 1000 of 1000"
    expect_quickly(bo, "REPORTER lou 1000", last_page)
    expect_quickly(bo, "REPORTER dee", "  1 report, 0 dismissed\n")

    for post in 0..=1_000 { judge(bo, post, "DISMISS") }
    expect_quickly(bo, "REPORTER lou", "  20,000 reports, 1,000 dismissed\n")
    look_up_longest_reports(forum, bo)
  })
}

fn look_up_longest_reports(forum: net.Conn, bo: net.Conn) {
  (name, reason) = ("z".repeat(128), `\u000a`.repeat(8_192))
  for post in 1..=20 {
    ask(forum, "REPORT {post} \"{name}\" \"{reason}\"", "OK reported")
  }

  expect_quickly(bo, "REPORTER {name}", "  20 reports, 20 dismissed\n")
}

// ## Older builds' data

fn upgrade_old_data(port: net.Port) {
  io.make_folders("old")
  for (name, bytes) in data_before_edits { io.save("old/{name}", bytes) }
  with_server(port, "1G", folder: "old", work: () => {
    (forum, ann, bo) = (sign_in(port, "forum"), sign_in(port, "ann"), sign_in(port, "bo"))
    read_old_data(bo)
    expect_quickly(
      bo,
      "REPORTER zoe",
      "  1 report, 0 dismissed\n  post 2 by mal, struck: Spam\nOK ",
    )
    edit_old_data(forum, ann, bo)
  })

  // The keys aren't upgraded a second time.
  with_server(port, "1G", folder: "old", work: () => {
    expect_reply(
      sign_in(port, "bo"),
      "REPORTS 1",
      """
          dee (version 1): Dull
          dee (version 2): Again
        OK page 1 of 1
        """,
    )
  })
}

// These are the replies that the old build gave.
fn read_old_data(bo: net.Conn) {
  expect_reply(
    bo,
    "CONTEXT 2",
    """
        thread 7
          1 eve: Hello
        > 2 mal: Buy my pills
          3 John Smith: You idiot
      OK post 2
      """,
  )
  expect_reply(
    bo,
    "CASE 1",
    """
        1 report
          dee: Dull
        judged by ann at 2027-01-07T23:44:18Z, no rule was broken
      OK dismissed
      """,
  )
  expect_reply(
    bo,
    "CASE 2",
    """
        2 reports
          dee: An advert
          zoe: Spam
        judged by ann at 2027-01-07T23:44:18Z, spam, warning
      OK struck
      """,
  )
  expect_reply(bo, "REPORTS 2", "  dee: An advert\n  zoe: Spam\nOK page 1 of 1")
  expect_reply(
    bo,
    "QUEUE",
    """
        post 3 by John Smith, 1 report, waiting since 2027-01-07T23:44:18Z
      OK 1 waiting for you
      """,
  )

  // This runs on the real clock, so the strike may have expired by now.
  (tense, points) = if "{Clock.now()}" < "2027-04-07T23:44:18Z" {
    ("expires", 2)
  } else {
    ("expired", 0)
  }

  expect_reply(
    bo,
    "STANDING mal",
    """
        post 2: spam, 2 points, warning, given 2027-01-07T23:44:18Z, {tense} 2027-04-07T23:44:18Z
      OK points={points} suspended_until=none
      """,
  )
}

fn edit_old_data(forum: net.Conn, ann: net.Conn, bo: net.Conn) {
  for post in 1..=4 {
    ask(forum, "EDIT {post} \"Edited\"", "OK version 2")
    ask(forum, "REPORT {post} \"dee\" \"Again\"", "OK reported")
  }

  ask(forum, "CASE 1", "OK reported")
  ask(forum, "CASE 2", "OK struck")
  ask(ann, "QUEUE", "OK 2 waiting for you")
  hear(bo, 4, "OVERTURN")
}

fn look_up_reporter_in_old_data(port: net.Port) {
  io.make_folders("recent")
  for (name, bytes) in data_before_reporter { io.save("recent/{name}", bytes) }
  with_server(port, "1G", folder: "recent", work: () => {
    expect_reply(
      sign_in(port, "ann"),
      "REPORTER dee",
      "  1 report, 1 dismissed\n  post 1 by mal, dismissed: Dull\nOK page 1 of 1",
    )
  })
}

// ## Steps that the scenarios share

fn report(forum: net.Conn, post: Int, author: Str) {
  ask(forum, "POST {post} 2 \"{author}\" \"Buy my pills\"", "OK saved")
  ask(forum, "REPORT {post} \"dee\" \"An advert\"", "OK reported")
}

fn judge(moderator: net.Conn, post: Int, verdict: Str = "RULE spam") {
  ask(moderator, "TAKE", "OK you have post {post};")
  ask(moderator, verdict, "OK preview")
  ask(moderator, "CONFIRM", "OK confirmed")
}

fn hear(moderator: net.Conn, post: Int, verdict: Str) {
  ask(moderator, "MODE appeals", "OK mode appeals")
  judge(moderator, post, verdict)
}

// Sends long texts until the server keeps refusing them, and then short ones. `lines_for` is given
// a new number and the text, and returns the forum's lines that would save it.
fn fill_memory(forum: net.Conn, lines_for: fn(Int, Str) -> List<Text>) {
  var number = 10_000  // The callers' own posts and reporters may have the lower numbers.
  for (size, last_number) in [(8_192, 30_000), (1, 200_000)] {
    var refusals = 0
    while refusals < 200 {
      number += 1
      if number > last_number { panic("the server's memory never filled up") }
      for line in lines_for(number, "x".repeat(size)) {
        answer = status(forum, line)
        refusals = if answer.starts_with("ERR not_saved") { refusals + 1 } else { 0 }
      }
    }
  }
}

// ## Running the server, and talking to it

fn token_of(name: Literal) -> Setting { "{name}-0123456789abcdef" }

fn with_server<E>(
  port: net.Port,
  memory: Setting,
  folder: Setting,
  work: fn() fails E,
  crashes: Bool = false,
) {
  program = Env.get("PROGRAM") else panic("PROGRAM isn't set")
  command = exec.any_program(program, ["--listen", "127.0.0.1:{port}"])
  variables: List<exec.EnvVar> = [
    exec.EnvVar { name: "MODERATORS", value: "ann:{token_of("ann")},bo:{token_of("bo")}" },
    exec.EnvVar { name: "FORUM_TOKEN", value: token_of("forum") },
    exec.EnvVar { name: "STET_MEMORY", value: memory },
    exec.EnvVar { name: "DATA", value: folder },
  ]
  :started(server) = exec.start(command, exec.Start {
    settings: variables,
    output: :pipe,
    error: :inherit,
  }) else panic("the server didn't start")

  if Exec.stream(server, :output)?.next() is none { panic("the server didn't start") }
  work()
  if crashes {
    if exec.stop(server, :kill, 10s) is not :killed(_) { panic("the server wasn't killed") }
  } else if exec.stop(server, :term, 10s) is not :exited(0) {
    panic("the server didn't stop cleanly")
  }
}

fn sign_in(port: net.Port, name: Literal) -> net.Conn {
  client = net.connect("127.0.0.1", port)
  ask(client, "LOGIN {token_of(name)}", "OK signed in")
  client
}

// Sends a line, and checks how the last line of the reply begins.
fn ask(client: net.Conn, line: Str, expected: Str) {
  answer = status(client, line)
  if not answer.starts_with(expected) { panic("expected {expected}, but got {answer}") }
}

fn expect_reply(client: net.Conn, line: Str, expected: Str) {
  answer = send(client, line)
  if answer != expected { panic("expected {expected}, but got {answer}") }
}

// Checks that the reply has this text in it, and comes within a second.
fn expect_quickly(client: net.Conn, line: Str, expected: Str) {
  start = Clock.monotonic()
  answer = send(client, line)
  elapsed = Clock.monotonic() - start
  if not answer.contains(expected) { panic("expected {expected}, but got {answer}") }
  if elapsed >= 1s { panic("{line} took {elapsed}") }
}

// Sends a line, and returns the last line of the reply.
fn status(client: net.Conn, line: Str) -> Text {
  answer = send(client, line)
  (first, rest) = answer.cut_last('\n')
  rest else first
}

// Sends a line, and returns the whole reply without its last line break.
fn send(client: net.Conn, line: Str) -> Text {
  client.add("{line}\n".bytes)
  read_reply(client, next_bytes(client))
}

fn read_reply(client: net.Conn, beginning: [u8]) -> Text {
  var received = copy beginning
  loop {
    if received.strip_suffix("\n") is some(lines) {
      (first, rest) = lines.cut_last('\n')
      if not (rest else first).starts_with(" ") { return lines.utf8_lossy() }
    }

    received.extend(next_bytes(client))
  }
}

fn next_bytes(client: net.Conn) -> List<u8> {
  client.next() else panic("the server closed the connection")
}
