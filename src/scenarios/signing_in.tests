// Who may sign in, and which commands each caller gets.
import json
import net
import server/scenarios { checkpoint, send_sigterm, start, write_bytes }
import ../main { with_server }
import ./helpers { refusal, send, sign_in, strike }

with scenarios

test "a caller who doesn't begin with a valid token is cut off" {
  with_server(() => {
    (line, name) = each(
      (`POST 1 7 "mal" "Hi"`, "login"),
      ("", "login"),
      ("POST / HTTP/1.1\r\nHost: localhost\r\n\r", "login"),
      ("LOGIN", "usage"),
      ("LOGIN ann", "bad_token"),
    )
    answer = write_bytes("stranger", "{line}\nLOGIN ann-0123456789abcdef\n", 1s)
    expect answer.bytes().starts_with("ERR {name} ") and not answer.bytes().contains("OK")
    expect answer.is_closed()
  })
}

test "a stranger is told the same however close their guess is, and whatever is saved" {
  with_server(() => {
    if each(false, true) { strike(1, "spam") }
    for guess in ["zed", "ann-0123456789abcde", "ann-0123456789abcdef0", "ANN-0123456789ABCDEF"] {
      expect send(guess, "LOGIN {guess}") == "ERR bad_token nobody has that token"
    }

    for line in ["CASE 1", "STANDING mal", "CONTEXT 1"] {
      expect send(line, line) == "ERR login begin with LOGIN and your token"
    }
  })
}

test "each token signs in its own moderator" {
  with_server(() => {
    for name in ["ann", "bo", "cy"] {
      expect send("{name} again", "LOGIN {name}-0123456789abcdef")
        == "OK signed in as {name}; HELP lists the commands"
    }
  })
}

test "a moderator's name may have spaces" {
  with_server(() => {
    expect send("lee", "LOGIN lee-0123456789abcdef")
      == "OK signed in as Cy Lee; HELP lists the commands"
  })
}

// Only this form of the setting can hold any token, such as one with a comma.
fn setting_for_ann(token: Text) -> Text {
  "MODERATORS=\{{json.encode(token).replace("}", `\u007d`)}:\"ann\"}"
}

test "a token may be several words, or as long as the settings allow" {
  with_server(() => {
    token = each("correct horse battery staple", "1,a:a", "a HTTP/", "x".repeat(16_384))
    send_sigterm()
    start([setting_for_ann(token)])
    expect send("again", "LOGIN {token}") == "OK signed in as ann; HELP lists the commands"
  })
}

test "any token that the server starts with signs in its owner" (token: Text, is_forum: Bool) {
  with_server(() => {
    send_sigterm()
    since = checkpoint()
    start([if is_forum { "FORUM_TOKEN={token}" } else { setting_for_ann(token) }])
    if since.exit_codes() == [2] { return }
    owner = if is_forum { "the forum" } else { "ann" }
    expect send("again", "LOGIN {token}").starts_with("OK signed in as {owner}")
  })
}

// Sends LOGIN from a public address, where tries of a token under 16 bytes are limited.
fn sign_in_from_afar(token: Str) -> Text {
  peer = net.PeerKey { network: 7, subnet: 7, is_public: true }
  for _ in 0..3 { Net.peer_key.answer_next(peer) }  // for the listener, and then the sign-in
  answer = refusal("afar", "LOGIN {token}")
  scenarios.close("afar")
  answer
}

test "an address gets 30 wrong tries, however many right ones it makes" {
  with_server(() => {
    send_sigterm()
    start(["MODERATORS=ann:ann-01234567,bo:bo-0123456789abcdef", "FORUM_TOKEN=forum-01234567"])
    (token, count) = each(("", 0), ("ann-01234567", 40), ("forum-01234567", 40))
    for _ in 0..count { expect sign_in_from_afar(token).starts_with("OK signed in") }
    for _ in 0..30 { expect sign_in_from_afar("guess") == "bad_token" }

    // It earns another try every 2 seconds.
    expect List.filled_by(5, _ => sign_in_from_afar("guess")).has("busy")
    expect sign_in_from_afar("bo-0123456789abcdef").starts_with("OK signed in as bo")
  })
}

test "moderators and the forum can't use each other's commands" {
  with_server(() => {
    for line in [
      `POST 1 7 "mal" "Hi"`,
      `EDIT 1 "Bye"`,
      `REPORT 1 "dee" "Spam"`,
      `APPEAL 1 "mal" "Please"`,
    ] {
      expect refusal("ann", line) == "unknown"
    }

    browsing: List<Text> = [
      "HELP",
      "RULES",
      "MODE appeals",
      "QUEUE",
      "CONTEXT 1",
      "REPORTS 1",
      `REPORTER "dee"`,
      "QUIT",
    ]
    ruling: List<Text> = [
      "TAKE", "RELEASE", "RULE spam", "DISMISS", "OVERTURN", "UPHOLD", "CONFIRM",
    ]
    for line in browsing + ruling {
      sign_in(line, "forum")
      expect refusal(line, line) == "unknown"
    }
  })
}
