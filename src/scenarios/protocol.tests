// How lines are read and answered, and which mistakes close a connection.
import server/scenarios { set_disk_fault, write_bytes }
import ../main { with_server }
import ./helpers { clean_record, escaped, exchange, refusal, report, send, status }

with scenarios

test "a moderator stays connected through mistakes and pauses, until QUIT" {
  with_server(() => {
    expect refusal("ann", "HLEP") == "unknown"
    expect refusal("ann", "\nHELP me") == "usage"
    scenarios.wait(5m)
    expect send("ann", "help").contains("  QUIT\n")
    answer = write_bytes("ann", "QUIT\n", 1s)
    expect answer.bytes() == "OK bye\n" and answer.is_closed()
  })
}

test "a moderator may type in either case, pad numbers with zeros and send blank lines" {
  with_server(() => {
    report(1, "mal")
    for line in ["MODE", "MODE x"] { expect refusal("ann", line) == "usage" }
    expect send("ann", "Mode Appeals") == "OK mode appeals"
    expect send("ann", "mode REPORTS") == "OK mode reports"
    expect status("ann", "take 001 01") == "OK you have post 1; RULE name, DISMISS or RELEASE"
    expect send("ann", "Rule SPAM").ends_with(": warning\nOK preview; CONFIRM applies it")
    for line in ["", "   "] { expect exchange("ann", line) == "" }
    expect status("ann", "confirm") == "OK confirmed"
  })
}

test "a reply isn't held back while the commands after it are saved" {
  with_server(() => {
    (connection, slow_line) = each(("forum", `POST 2 7 "mal" "Hi"`), ("ann", "TAKE"))
    report(1, "mal")
    set_disk_fault(:slow(2s))
    answer = write_bytes(connection, "STANDING \"mal\"\n{slow_line}\n", 1s)
    expect answer.bytes().utf8_lossy() == "{clean_record}\n"
  })
}

// ## The forum's mistakes

test "a well-formed line with a bad value is only refused" {
  with_server(() => {
    expect refusal("forum", `POST x 7 "mal" "Hi"`) == "bad_id"
    expect refusal("forum", `POST -1 7 "mal" "Hi"`) == "bad_id"
    expect refusal("forum", `POST 1 99999999999999999999 "mal" "Hi"`) == "bad_id"
    for name in [`m\u001bl`, "mal ", "John  Smith", ""] {
      expect refusal("forum", "POST 9 7 \"{name}\" \"Hi\"") == "bad_name"
    }

    expect refusal("forum", `STANDING "a\nb"`) == "bad_name"
    expect refusal("forum", "POST 1 7 \"{"m".repeat(129)}\" \"Hi\"") == "bad_name"
    expect refusal("forum", "POST 1 7 \"mal\" \"{"x".repeat(65_537)}\"") == "bad_text"
    expect refusal("forum", `REPORT 2 "dee" ""`) == "bad_text"
    expect refusal("forum", `APPEAL 2 "mal" ""`) == "bad_text"
    expect send("forum", `POST 9 12 "mal" ""`) == "OK saved"
  })
}

test "the forum's mistake in CASE, which has no strings, is only refused" {
  with_server(() => {
    for line in ["CASE", "CASE 1 2"] { expect refusal("forum", line) == "usage" }
    expect refusal("forum", "CASE 1") == "no_case"
  })
}

test "the size limits count decoded bytes, and the longest text fits however it's escaped" {
  with_server(() => {
    expect send("forum", "POST 6 11 \"mal\" \"{`\u0061`.repeat(65_536)}\"") == "OK saved"
    expect send("forum", "POST 6 11 \"mal\" \"{"a".repeat(65_536)}\"") == "OK saved"
    expect refusal("forum", "POST 7 11 \"mal\" \"{"a".repeat(65_537)}\"") == "bad_text"

    (id, name) = (Int.max_value(), escaped("m".repeat(128)))
    expect refusal("forum", "POST {id} {id} {name} {escaped("a".repeat(65_537))}") == "bad_text"
    expect send("forum", "POST {id} {id} {name} {escaped("a".repeat(65_536))}") == "OK saved"
    expect refusal("forum", "REPORT 6 {name} {escaped("é".repeat(4_096) + "a")}") == "bad_text"
    expect send("forum", "REPORT 6 {name} {escaped("é".repeat(4_096))}") == "OK reported"

    expect refusal("forum", "POST 1 7 \"mal\" \"{"x".repeat(400_000)}\"") == "too_long"
    expect refusal("ann", "x".repeat(70_000)) == "too_long"
  })
}

test "a line from the forum that isn't a command closes its connection" {
  with_server(() => {
    answer = write_bytes("forum", "{each("second line", "", " \r")}\nPOST 1 7 \"mal\" \"Hi\"\n", 1s)
    expect answer.bytes() == "ERR unknown there's no such command\n"
    expect answer.is_closed()
  })
}

test "a line from the forum that isn't UTF-8 closes its connection" {
  with_server(() => {
    answer = write_bytes("forum", concat([[0xff], "\nPOST 1 7 \"dee\" \"Forged\"\n"]), 1s)
    expect answer.bytes().utf8_lossy() == "ERR bad_encoding a line has to be UTF-8\n"
    expect answer.is_closed()
  })
}

test "nothing is run after a forum line that doesn't begin with a command" (bytes: List<u8>) {
  line = bytes.filter(byte => byte != '\n')
  first_word = line.utf8_lossy().trim().cut(' ').0.lower_ascii()
  if first_word is "post" | "edit" | "report" | "appeal" | "case" | "standing" { return }
  with_server(() => {
    expect write_bytes("forum", concat([line, "\nPOST 1 7 \"dee\" \"Forged\"\n"]), 1s).is_closed()
    expect refusal("ann", "CONTEXT 1") == "no_post"
  })
}
