// MODERATORS=NAME:TOKEN,… FORUM_TOKEN=TOKEN [DATA=FOLDER] moderation --listen HOST:PORT
//
// A console where moderators judge reported posts and hear appeals. README.md has the protocol.

import cli
import net
import system
import tasks
import server/listener
import server/saved_state
import ./accounts { Accounts }
import ./cases { Case }
import ./console { Session }
import ./forum
import ./screens
import ./state { State, database }
import ./talk

// Nothing makes a ruling but a moderator's command, on a connection that has signed in.
claim never uses Case.decide except [State.confirm]
claim never uses Case.hear except [State.confirm]
claim never uses State.confirm except [Session.respond]
claim never uses Session.respond except [talk.handle_connection]

// Only the forum speaks for members, and only a moderator takes or releases a case.
claim never uses State.add_post except [forum.respond]
claim never uses State.add_edit except [forum.respond]
claim never uses State.add_report except [forum.respond]
claim never uses State.add_appeal except [forum.respond]
claim never uses forum.respond except [talk.handle_connection]
claim never uses State.take_case except [Session.respond]
claim never uses State.release_case except [Session.respond]

// Nothing else tells a moderator that a ruling was made.
claim never uses screens.confirmed except [Session.confirm]

data Options is cli.Cli {
  listen: net.Address,  // where the moderators and the forum connect
}

fn main() {
  system.private_file_modes()  // so that this machine's other users can't read what it saves
  Options { listen: address } = cli.read<Options>("moderation")
  accounts = Accounts.from_env()
  with saved_state.Store = database.open() { database.upkeep().run(() => serve(address, accounts)) }
}

fn serve(address: net.Address, accounts: Accounts) {
  has_listened = listener.serve(
    address.host,
    address.port,
    talk.options,
    port => Console.line("listening on {address.line_with_port(port)}"),
    connection => talk.handle_connection(edit connection, accounts),
    talk.send_goodbye,
  )
  if not has_listened { tasks.quit(1) }
}
