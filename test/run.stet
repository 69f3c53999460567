// Runs the built server over real sockets, with the largest posts, a pile of reports, a very long
// history, full memory and restarts. It starts in an empty folder, with PROGRAM and PORT set.
import exec
import net
import settings

const report_count = 500
const strike_count = 1_000
const backlog_size = 500

fn main() {
  port = settings.port("PORT") else panic("PORT isn't set")
  with_server(port, "1G", () => {
    (forum, ann, bo) = (sign_in(port, "forum"), sign_in(port, "ann"), sign_in(port, "bo"))
    judge_largest_case(forum, ann)
    overturn_first_of_many(forum, ann, bo)
  })

  with_server(port, "1G", () => {
    var clients = List<net.Conn>()
    for _ in 0..100 { clients.push(sign_in(port, "forum")) }
    for client in clients {
      ask(client, `STANDING "mal"`, "OK points={2 * (strike_count - 1)} ")
    }
  })

  with_server(port, "64M", () => {
    (forum, ann, bo) = (sign_in(port, "forum"), sign_in(port, "ann"), sign_in(port, "bo"))
    work_with_full_memory(forum, ann, bo)
  })
}

fn judge_largest_case(forum: net.Conn, ann: net.Conn) {
  // Each of these bytes takes six as it's sent, and nine as it's shown.
  (body, reason) = (`\u000a`.repeat(65_536), `\u000a`.repeat(8_192))
  for post in 1..=7 {
    ask(forum, "POST {post} 1 \"{"z".repeat(128)}\" \"{body}\"", "OK saved")
  }

  for i in 0..report_count {
    ask(forum, "REPORT 4 \"member-{i}\" \"{reason}\"", "OK reported")
  }

  pages = report_count / 20
  for page in 1..=pages { ask(ann, "REPORTS 4 {page}", "OK page {page} of {pages}") }
  judge(ann, 4)
  ask(forum, "STANDING \"{"z".repeat(128)}\"", "OK points=2 suspended_until=none")
}

fn overturn_first_of_many(forum: net.Conn, ann: net.Conn, bo: net.Conn) {
  for post in 100..100 + strike_count { report(forum, post, "mal") }
  ask(ann, "QUEUE", "OK over 20 waiting for you")
  for post in 100..100 + strike_count { judge(ann, post) }

  ask(forum, "APPEAL 100 \"mal\" \"{"x".repeat(8_192)}\"", "OK appealed")
  hear(bo, 100, "OVERTURN")
}

// Whatever members send, the moderators can make every kind of change, for their whole backlog.
fn work_with_full_memory(forum: net.Conn, ann: net.Conn, bo: net.Conn) {
  (appealed, struck, reported) = (backlog(5_000), backlog(6_000), backlog(7_000))
  for post in appealed + struck + reported { report(forum, post, "member-{post}") }
  for post in appealed + struck { judge(ann, post) }
  for post in appealed {
    ask(forum, "APPEAL {post} \"member-{post}\" \"Please\"", "OK appealed")
  }

  fill_memory(forum)
  ask(ann, "REPORTS 4 10", "OK page 10 of ")
  for post in struck {
    _ = status(forum, "APPEAL {post} \"member-{post}\" \"{"x".repeat(8_192)}\"")
  }

  for post in reported {
    ask(ann, "TAKE {post}", "OK you have post {post};")
    ask(ann, "RELEASE", "OK you have no case")
    judge(ann, post, if post % 2 == 0 { "DISMISS" } else { "RULE spam" })
  }

  for post in appealed {
    hear(bo, post, if post % 2 == 0 { "OVERTURN" } else { "UPHOLD" })
  }

  for post in appealed + reported {
    ask(forum, "STANDING \"member-{post}\"", "OK points={2 * (post % 2)} suspended_until=none")
  }
}

fn backlog(first_post: Int) -> List<Int> { List.filled_by(backlog_size, at => first_post + at) }

// Sends long posts and reports until the server keeps refusing them, and then short ones.
fn fill_memory(forum: net.Conn) {
  var number = 10_000
  for size in [8_192, 1] {
    var refusals = 0
    while refusals < 200 {
      number += 1
      if number > 200_000 { panic("the server's memory never filled up") }
      for start in ["POST {number} 3 \"zed\"", "REPORT 4 \"member-{number}\""] {
        answer = status(forum, "{start} \"{"x".repeat(size)}\"")
        refusals = if answer.starts_with("ERR not_saved") { refusals + 1 } else { 0 }
      }
    }
  }
}

fn report(forum: net.Conn, post: Int, author: Str) {
  ask(forum, "POST {post} 2 \"{author}\" \"Buy my pills\"", "OK saved")
  ask(forum, "REPORT {post} \"dee\" \"An advert\"", "OK reported")
}

fn judge(moderator: net.Conn, post: Int, verdict: Str = "RULE spam") {
  ask(moderator, "TAKE", "OK you have post {post};")
  ask(moderator, verdict, "OK preview")
  ask(moderator, "CONFIRM", "OK confirmed")
}

fn hear(moderator: net.Conn, post: Int, verdict: Str) {
  ask(moderator, "MODE appeals", "OK mode appeals")
  judge(moderator, post, verdict)
}

fn token_of(name: Literal) -> Setting { "{name}-0123456789abcdef" }

fn with_server<E>(port: net.Port, memory: Setting, work: fn() fails E) {
  program = Env.get("PROGRAM") else panic("PROGRAM isn't set")
  command = exec.any_program(program, ["--listen", "127.0.0.1:{port}"])
  variables: List<exec.EnvVar> = [
    exec.EnvVar { name: "MODERATORS", value: "ann:{token_of("ann")},bo:{token_of("bo")}" },
    exec.EnvVar { name: "FORUM_TOKEN", value: token_of("forum") },
    exec.EnvVar { name: "STET_MEMORY", value: memory },
  ]
  :started(server) = exec.start(command, exec.Start {
    settings: variables,
    output: :pipe,
    error: :inherit,
  }) else panic("the server didn't start")

  if Exec.stream(server, :output)?.next() is none { panic("the server didn't start") }
  work()
  if exec.stop(server, :term, 10s) is not :exited(0) { panic("the server didn't stop cleanly") }
}

fn sign_in(port: net.Port, name: Literal) -> net.Conn {
  client = net.connect("127.0.0.1", port)
  ask(client, "LOGIN {token_of(name)}", "OK signed in")
  client
}

// Sends a line, and checks how the last line of the reply begins.
fn ask(client: net.Conn, line: Str, expected: Str) {
  answer = status(client, line)
  if not answer.starts_with(expected) { panic("expected {expected}, but got {answer}") }
}

// Sends a line, and returns the last line of the reply.
fn status(client: net.Conn, line: Str) -> Text {
  client.add("{line}\n".bytes)
  var received = List<u8>()
  loop {
    received.extend(client.next() else panic("the server closed the connection"))
    lines = received.strip_suffix("\n") else continue
    (first, rest) = lines.cut_last('\n')
    last = rest else first
    if not last.starts_with(" ") { return last.utf8_lossy() }
  }
}
