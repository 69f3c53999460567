// Who may sign in.
import net
import server/auth
import server/auth_throttle
import server/config
import ./fields { Name }
import ./refusal { Refusal }

pub type Accounts { moderators: config.Tokens, forum: config.Tokens }

pub type Caller = forum | moderator(Name)

pub fn Accounts.from_env() -> Accounts {
  moderators = config.tokens_from_env("MODERATORS")
  forum = config.token_from_env("FORUM_TOKEN", "forum")
  if moderators.overlaps(forum) {
    fail config.exit_error(2, "FORUM_TOKEN is also a moderator's token")
  }

  if moderators.names().any(name => Name.of(name) is none) {
    fail config.exit_error(
      2,
      "each name in MODERATORS has to be at most 128 bytes of words, with single spaces between",
    )
  }

  Accounts { moderators, forum }
}

// Both lists are checked in one try, so that only a token that's in neither counts as a wrong one.
pub fn Accounts.sign_in(self, socket: net.Conn, token: Str) -> Caller fails Refusal {
  source = auth_throttle.from_conn(socket).unless_long_token_text(token)
  match auth_throttle.attempt(source, () => @owner_of(token)) {
    :valid(caller) => caller
    :invalid => fail Refusal.bad_token
    :try_later => fail Refusal.busy
  }
}

fn Accounts.owner_of(self, token: Str) -> Caller? {
  if auth.verify_token_text(token, @forum) is not none { return :forum }
  owner = try auth.verify_token_text(token, @moderators)
  :moderator(Name.of(owner.subject) else panic("from_env checked the names"))
}
