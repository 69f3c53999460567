// The commands that a moderator types.
import ./fields { Name, PostId, Words }
import ./refusal { Refusal }
import ./reply
import ./screens
import ./state { change, database }

// What one connection remembers between commands.
pub type Session { moderator: Name, pub readonly has_quit: Bool = false }

pub fn Session.new(moderator: Name) -> Session { Session { moderator } }

type Command =
  | help
  | rules
  | queue
  | take_case(wanted: PostId?)
  | release
  | context(post: PostId)
  | quit

fn parse(line: [u8]) -> Command {
  var words = Words(line)
  command: Command = match words.keyword() {
    "help" => :help
    "rules" => :rules
    "queue" => :queue
    "take" => :take_case(if words.is_empty() { none } else { words.post() })
    "release" => :release
    "context" => :context(words.post())
    "quit" => :quit
    else => fail Refusal.unknown
  }

  words.finish()
  command
}

pub fn Session.respond(edit self, line: [u8]) -> Text fails Refusal {
  match parse(line) {
    :help => screens.help()
    :rules => screens.rules()
    :queue => screens.queue(database.state(), @moderator, Clock.now())
    :take_case(wanted) => @take_case(wanted)
    :release => {
      @release()
      reply.ok("you have no case")
    }
    :context(post) => screens.context(database.state(), post)
    :quit => {
      @has_quit = true
      reply.ok("bye")
    }
  }
}

fn Session.take_case(self, wanted: PostId?) -> Text {
  change((draft, now) => {
    post = wanted else draft.next_case(@moderator, now)
    draft.take_case(@moderator, post, now)
    screens.taken_case(draft, post)
  })
}

fn Session.release(self) { change((draft, _) => draft.release_case(@moderator)) }
