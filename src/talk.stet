// Handles one connection: it reads each line, and sends the reply.
import net
import server/listener
import ./fields
import ./forum
import ./reply

const max_line_size = fields.max_body_size + 1_024

pub const options: listener.Options = listener.Options {
  shutdown_timeout: 4s,
  files_per_connection: 0,
  memory_per_connection: 1 << 20,
}

pub fn handle_connection(edit connection: listener.Connection) {
  loop {
    connection.mark_idle()  // A shutdown doesn't wait for a connection that is between requests.
    line = connection.read_line(max_line_size)
    answer = forum.respond(line) catch refusal {
      // This may be the rest of a post with a line break in it, so what follows mustn't be run.
      if refusal is :unknown { return connection.send(reply.refused(refusal)) }
      reply.refused(refusal)
    }

    connection.send(answer)
  }
}

pub fn send_goodbye(socket: net.Conn, reason: listener.EndReason) {
  match reason {
    :full => _ = Net.write(socket, reply.refused(:busy))
    :too_long => _ = Net.write(socket, reply.refused(:too_long))
    :draining | :idle | :stopped(_) | :closed | :aborted => {}
  }
}
