// Starting and stopping the server. The other tests of the whole server are in src/scenarios/, with
// a file for each subject.
import server/scenarios { checkpoint, send_sigterm, start }
import ./scenarios/helpers { send, sign_in }

with scenarios

// Runs the real main on a simulated network, disk and clock, with a connection for the forum and
// for Ann, Bo and Cy, under their names. A fourth moderator, Cy Lee, can sign in as "lee".
pub fn with_server(scenario: fn()) {
  settings: List<Text> = [
    "--listen",
    "127.0.0.1:8090",
    "FORUM_TOKEN=forum-0123456789abcdef",
    "MODERATORS=ann:ann-0123456789abcdef,bo:bo-0123456789abcdef,cy:cy-0123456789abcdef"
      + ",Cy Lee:lee-0123456789abcdef",
  ]
  scenarios.run(main, settings: settings, () => {
    for name in ["forum", "ann", "bo", "cy"] { sign_in(name, name) }
    scenario()
  })
}

test "the server doesn't start if two moderators share a token, or one's name isn't valid" {
  with_server(() => {
    send_sigterm()
    since = checkpoint()
    second = each(
      "bo:ann-0123456789abcdef",
      "{"b".repeat(129)}:bo-0123456789abcdef",
      "Cy  Lee:cy-0123456789abcdef",
      "Cy Lee :cy-0123456789abcdef",
      "Cy\u{a0}Lee:cy-0123456789abcdef",
    )
    start(["MODERATORS=ann:ann-0123456789abcdef,{second}"])
    expect since.exit_codes() == [2]
  })
}

test "the server doesn't start if the forum has a moderator's token" {
  with_server(() => {
    send_sigterm()
    since = checkpoint()
    start(["FORUM_TOKEN=ann-0123456789abcdef"])
    expect since.exit_codes() == [2]
  })
}

test "a shutdown doesn't wait for an idle client" {
  with_server(() => {
    expect send("forum", `POST 1 7 "mal" "Hi"`) == "OK saved"
    since = checkpoint()
    send_sigterm()
    expect since.exit_codes() == [0]
    expect checkpoint().at - since.at < 1000
  })
}
