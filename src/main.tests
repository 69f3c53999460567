// These tests run the real main on a simulated network, disk and clock.
import server/scenarios { checkpoint, power_loss, send_sigterm, set_disk_fault, start, write_bytes }

with scenarios

fn with_server(scenario: fn()) {
  scenarios.run(main, settings: ["--listen", "127.0.0.1:8090"], scenario)
}

// Sends a line on the named connection, which stays open, and returns the whole reply.
fn send(connection: Str, line: Str) -> Text {
  write_bytes(connection, "{line}\n", 10s).bytes().utf8_lossy().trim_end()
}

// Sends a line, and returns the name of the refusal, or else the whole reply.
fn refusal(connection: Str, line: Str) -> Text {
  answer = send(connection, line)
  if answer.words().list() is ["ERR", name, ..] { name } else { answer }
}

// ## Posts

test "a post can be sent again but not changed, even after a power failure" {
  with_server(() => {
    expect send("forum", "POST 1 7 mal Buy my pills") == "OK saved"
    power_loss()
    start([])
    expect refusal("again", "POST 1 7 mal Hello") == "post_differs"
    expect send("again", "post  1 7 mal  Buy my pills\r") == "OK saved"
  })
}

test "a malformed post is refused" {
  with_server(() => {
    expect refusal("forum", "POST 1 7") == "usage"
    expect refusal("forum", "POST -1 7 mal Hi") == "bad_id"
    expect refusal("forum", "POST 1 99999999999999999999 mal Hi") == "bad_id"
    expect refusal("forum", "POST 1 7 m\u{1b}l Hi") == "bad_name"
    expect refusal("forum", "POST 1 7 {"m".repeat(129)} Hi") == "bad_name"
    expect refusal("forum", "POST 1 7 mal {"x".repeat(65_537)}") == "bad_text"
    expect write_bytes("forum", [0xff, '\n'], 1s).bytes().starts_with("ERR bad_encoding")
    expect refusal("forum", "POST 1 7 mal {"x".repeat(70_000)}") == "too_long"
  })
}

test "a line from the forum that isn't a command closes its connection" {
  with_server(() => {
    answer = write_bytes("forum", "second line\nPOST 1 7 mal Hi\n", 1s)
    expect answer.bytes() == "ERR unknown there's no such command\n"
    expect answer.is_closed()
  })
}

test "a post that can't be saved is refused" {
  with_server(() => {
    set_disk_fault(:full)
    expect refusal("forum", "POST 1 7 mal Hi") == "not_saved"
    set_disk_fault(:ok)
    expect send("forum", "POST 1 7 mal Hello") == "OK saved"
  })
}

test "a shutdown doesn't wait for an idle client" {
  with_server(() => {
    expect send("forum", "POST 1 7 mal Hi") == "OK saved"
    since = checkpoint()
    send_sigterm()
    expect since.exit_codes() == [0]
    expect checkpoint().at - since.at < 1000
  })
}
