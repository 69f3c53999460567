// Who may sign in.
import net
import server/auth_throttle
import server/config
import ./fields { Name }
import ./refusal { Refusal }

pub type Accounts { moderators: config.Tokens, forum: config.Tokens }

pub type Caller = forum | moderator(Name)

pub fn Accounts.from_env() -> Accounts {
  moderators = config.tokens_from_env("MODERATORS")
  forum = config.token_from_env("FORUM_TOKEN", "forum")
  if moderators.overlaps(forum) {
    fail config.exit_error(2, "FORUM_TOKEN is also a moderator's token")
  }

  if moderators.names().any(name => Name.of(name) is none) {
    fail config.exit_error(2, "each name in MODERATORS has to be one word of at most 128 bytes")
  }

  Accounts { moderators, forum }
}

pub fn Accounts.sign_in(self, socket: net.Conn, token: Str) -> Caller fails Refusal {
  if owner_of(token, @forum, socket) is not none { return :forum }
  name = owner_of(token, @moderators, socket) else fail Refusal.bad_token
  :moderator(Name.of(name) else panic("from_env checked the names"))
}

fn owner_of(token: Str, tokens: config.Tokens, socket: net.Conn) -> Text? fails Refusal {
  match auth_throttle.verify_token_text(socket, token, tokens) {
    :valid(name) => name
    :invalid => none
    :try_later => fail Refusal.busy
  }
}
