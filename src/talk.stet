// Handles one connection: it signs the caller in, and then answers each line.
import net
import server/listener { Connection }
import ./accounts { Accounts, Caller }
import ./console { Session }
import ./fields { BadQuoting, Name, Words }
import ./forum
import ./refusal { Refusal }
import ./reply

const max_login_size = 16_384 + 1_024  // server/config accepts tokens of up to 16,384 bytes.
const max_console_line_size = fields.max_body_size + 1_024

// In JSON, a byte of a text or a name can take six, as in \u0061.
const max_forum_line_size = 6 * (fields.max_body_size + 1_024)

// People stop to read and think. A caller who hasn't signed in gets the listener's shorter limit.
const signed_in_idle_timeout = 1h

pub const options: listener.Options = listener.Options {
  // A token may look like HTTP. A browser is still cut off, since its first line doesn't sign in.
  http: true,
  request_read_timeout: 5m,
  shutdown_timeout: 4s,
  files_per_connection: 0,
  memory_per_connection: 1 << 20,
}

pub fn handle_connection(edit connection: Connection, accounts: Accounts) {
  // Each caller gets just the commands, and the name, that they signed in for.
  claim before forum.respond(_) { Accounts.sign_in returned :forum }
  claim before Session.respond(session, _) {
    any Accounts.sign_in(_, _, _) returned caller { caller == :moderator(session.moderator) }
  }

  line = next_line(edit connection, max_login_size)
  caller = sign_in(accounts, connection.socket, line) catch refusal {
    return connection.send(reply.refused(refusal))
  }

  connection.idle_timeout = signed_in_idle_timeout
  match caller {
    :forum => serve_forum(edit connection)
    :moderator(name) => serve_moderator(edit connection, name)
  }
}

fn next_line(edit connection: Connection, max_size: Int) -> List<u8> {
  connection.flush()      // Or the last reply would wait while the next command is saved.
  connection.mark_idle()  // A shutdown doesn't wait for a connection that is between requests.
  connection.read_line(max_size)
}

fn sign_in(accounts: Accounts, socket: net.Conn, line: [u8]) -> Caller {
  var words = Words(line)
  if words.is_empty() or words.keyword() != "login" { fail Refusal.login }
  if words.is_empty() { fail Refusal.usage }
  accounts.sign_in(socket, words.remainder())
}

fn serve_forum(edit connection: Connection) {
  connection.send(reply.ok("signed in as the forum"))
  loop {
    line = next_line(edit connection, max_forum_line_size)
    answer = forum.respond(line) catch failure {
      (refusal, is_malformed) = match failure {
        BadQuoting(_) => (Refusal.usage, true)
        Refusal(reason) => (reason, reason is :unknown | :bad_encoding)
      }

      // The forum may have left a line break in a member's text, so what follows mustn't be run.
      if is_malformed { return connection.send(reply.refused(refusal)) }
      reply.refused(refusal)
    }

    connection.send(answer)
  }
}

// A typing mistake doesn't close the connection, since the token showed that it's a moderator's.
fn serve_moderator(edit connection: Connection, name: Name) {
  connection.send(reply.ok("signed in as {name}; HELP lists the commands"))
  var session = Session(name)
  while not session.has_quit {
    line = next_line(edit connection, max_console_line_size)
    if line.trim().is_empty() { continue }
    connection.send(session.respond(line) catch refusal { reply.refused(refusal) })
  }
}

pub fn send_goodbye(socket: net.Conn, reason: listener.EndReason) {
  match reason {
    :full => _ = Net.write(socket, reply.refused(:busy))
    :too_long => _ = Net.write(socket, reply.refused(:too_long))
    :draining | :idle | :stopped(_) | :closed | :aborted => {}
  }
}
