// The commands that a moderator types.
import ./fields { Name, PostId, Words }
import ./refusal { Refusal }
import ./reply
import ./screens
import ./state { database }

// What one connection remembers between commands.
pub type Session { moderator: Name, pub readonly has_quit: Bool = false }

pub fn Session.new(moderator: Name) -> Session { Session { moderator } }

type Command = help | rules | queue | context(post: PostId) | quit

fn parse(line: [u8]) -> Command {
  var words = Words(line)
  command: Command = match words.keyword() {
    "help" => :help
    "rules" => :rules
    "queue" => :queue
    "context" => :context(words.post())
    "quit" => :quit
    else => fail Refusal.unknown
  }

  words.finish()
  command
}

pub fn Session.respond(edit self, line: [u8]) -> Text fails Refusal {
  match parse(line) {
    :help => screens.help()
    :rules => screens.rules()
    :queue => screens.queue(database.state(), @moderator)
    :context(post) => screens.context(database.state(), post)
    :quit => {
      @has_quit = true
      reply.ok("bye")
    }
  }
}
