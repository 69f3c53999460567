// Whatever a member writes is saved whole, and is never run as a command or read as a reply.
import json
import time
import server/scenarios
import ../main { with_server }
import ../reply
import ./helpers {
  clean_record, escaped, exchange, expect_cut_off, refusal, report, run, send, status, strike,
}

with scenarios

// ## Names and texts

test "a line break in a bare post can't use up another member's appeal" {
  with_server(() => {
    report(1, "zed")
    run("ann", ["TAKE", "RULE spam", "CONFIRM"])
    _ = send("forum", "POST 2 7 mal Hello\nAPPEAL 1 zed I did it")
    expect status("bo", "CASE 1") == "OK struck"
  })
}

test "a bare name of two words isn't saved as its first" {
  with_server(() => {
    _ = send("forum", "POST 3 8 John Smith You idiot")
    expect refusal("ann", "CONTEXT 3") == "no_post"
  })
}

test "a quoted post keeps its line break, and what follows isn't run" {
  with_server(() => {
    run("forum", [`POST 1 7 "zed" "Buy my plugin"`, `REPORT 1 "dee" "An advert"`])
    run("ann", ["TAKE", "RULE spam", "CONFIRM"])
    expect send("forum", `POST 2 7 "mal" "Hello\nAPPEAL 1 \"zed\" \"I did it\""`) == "OK saved"
    expect status("forum", "CASE 1") == "OK struck"
    expect send("bo", "CONTEXT 2") == """
        thread 7
          1 zed: Buy my plugin
        > 2 mal: Hello
            | APPEAL 1 "zed" "I did it"
      OK post 2
      """
    expect send("forum", `APPEAL 1 "zed" "I was asked for a link"`) == "OK appealed"
  })
}

test "a strike goes to the member whose whole name was quoted" {
  with_server(() => {
    run("forum", [`POST 3 8 "John Smith" "You idiot"`, `REPORT 3 "dee" "Rude"`])
    run("ann", ["TAKE 3"])
    expect send("ann", "RULE harassment").lines()[0]
      == "  strike against John Smith for post 3: harassment"
    run("ann", ["CONFIRM"])
    for caller in ["ann", "forum"] {
      answer = status(caller, `STANDING "John Smith"`)
      until = time.parse(answer.trim_prefix("OK points=6 suspended_until="))
        else panic("John Smith should be suspended")
      expect 24h * 7 - 2s < until - Clock.now() <= 24h * 7
    }

    expect refusal("ann", "STANDING John Smith") == "usage"
    expect send("ann", "STANDING John") == clean_record
  })
}

test "a moderator may quote any name, and leave one word bare" {
  with_server(() => {
    strike(1, "spam")
    for name in ["", "John Smith", `"mal`, `"mal"x`, `"mal" x`, `"m\ql"`] {
      expect refusal("ann", "STANDING {name}") == "usage"
    }

    for name in [`""`, `" "`, `" mal"`, `"mal "`, `"John  Smith"`, `"a\tb"`, `"a\u00a0b"`] {
      expect refusal("ann", "STANDING {name}") == "bad_name"
    }

    for name in ["mal", `"mal"`, `"m\u0061l"`] {
      expect status("ann", "STANDING {name}") == "OK points=2 suspended_until=none"
    }

    for name in [`"mal de mer"`, `"\"mal\""`, `mal"`, `m\u0061l`] {
      expect send("ann", "STANDING {name}") == clean_record
    }
  })
}

test "a post can't control a moderator's terminal" {
  with_server(() => {
    run("forum", [`POST 1 7 "zoë" "Grüße\u001b[2J\rOK bye"`])
    expect send("ann", "CONTEXT 1").lines()[1] == `  > 1 zoë: Grüße\u{1b}[2J\u{d}OK bye`
  })
}

// ## Generated names and texts

// What members write is made of any text, and of pieces that mean something in the protocol.
table Trap        | text: Str {
  line_feed       | "\n"
  carriage_return | "\r"
  space           | " "
  quote           | `"`
  backslash       | `\`
  command         | "\nPOST 9 7 \"zed\" \"Forged\"\n"
  end_of_reply    | "\r\nOK saved\r\n"
}

type Piece = plain(Text) | trap(Trap)
type Writing = List<Piece> where it.size <= 8

fn text_of(writing: Writing) -> Text {
  var text = ""
  for piece in writing {
    match piece {
      :plain(part) => text.add(part)
      :trap(trap) => text.add(trap.text)
    }
  }

  text
}

// Makes a name of the writing's printable words.
fn name_of(writing: Writing) -> Text {
  var text = ""
  for c in text_of(writing).first_bytes(128).chars {
    text.push_char(if c.is_space() or c.is_unsafe_to_print() { ' ' } else { c })
  }

  if text.is_blank() { "John Smith" } else { text.words().list().join(" ") }
}

test "whatever a member writes is saved whole under their name, and gets one reply" (
  signature: Writing,
  writing: Writing,
  escapes_all: Bool,
) {
  (name, text) = (name_of(signature), text_of(writing))
  reason: Text = if text.is_empty() { "?" } else { text.first_bytes(8_192) }
  (sent_name, sent_text, sent_reason) = if escapes_all {
    (escaped(name), escaped(text), escaped(reason))
  } else {
    (json.quote(name), json.quote(text), json.quote(reason))
  }

  with_server(() => {
    expect send("forum", "POST 1 7 {sent_name} {sent_text}") == "OK saved"
    expect send("forum", "REPORT 1 {sent_name} {sent_reason}") == "OK reported"
    expect exchange("bo", "CONTEXT 1") == reply.ok("post 1", ["thread 7", "> 1 {name}: {text}"])
    expect exchange("forum", "CASE 1") == reply.ok("reported", ["1 report", "  {name}: {reason}"])

    judge = if name == "ann" { "bo" } else { "ann" }
    expect exchange(judge, "REPORTER {sent_name}")
      == reply.ok("page 1 of 1", ["1 report, 0 dismissed", "post 1 by {name}, waiting: {reason}"])
    for line in ["TAKE", "RULE spam", "CONFIRM"] { _ = exchange(judge, line) }
    expect status("forum", "STANDING {sent_name}") == "OK points=2 suspended_until=none"
    expect send("forum", "APPEAL 1 {sent_name} {sent_reason}") == "OK appealed"
    expect exchange("forum", "CASE 1").ends_with(reply.ok("appealed", ["  {name}: {reason}"]))

    run("forum", [`POST 2 8 "mal" "\u0000 Not yet edited"`])
    expect send("forum", "EDIT 2 {sent_text}") == "OK version 2"
    expect exchange("bo", "CONTEXT 2")
      == reply.ok("post 2", ["thread 8", "> 2 mal (version 2 of 2): {text}"])
  })
}

// ## Bad quoting

test "a forum line with bad quoting closes the connection, even if a value is also bad" {
  with_server(() => {
    line = each(
      "POST 9 7 mal Hello",
      `POST 9 7 "mal" "Hello`,
      `POST x 7 "mal" "Hello`,
      `POST 9 7 "mal " "Hello`,
      `POST 9 7 "mal" "Hello\"`,
      `POST 9 7 "mal" "Hello\`,
      `POST 9 7 "mal" "a\qb"`,
      `POST 9 7 "mal" "a\é"`,
      "POST 9 7 \"mal\" \"a\tb\"",
      `POST 9 7 "mal" "Hi" there`,
      `POST 9 7 "mal" "Hi" "there"`,
      `POST 9 7 "mal""Hi"`,
      `POST 9 7 "mal"`,
      `POST 9 "mal" "Hi"`,
      "POST 1 7",
      "STANDING mal",
    )
    expect_cut_off(line)
  })
}

table Request    | start: Str   | string_count: Size {
  post           | "POST 9 7"   | 2
  bad_post       | "POST x 7"   | 2
  edit_post      | "EDIT 1"     | 1
  bad_edit       | "EDIT x"     | 1
  report         | "REPORT 1"   | 2
  report_version | "REPORT 1 1" | 2
  appeal         | "APPEAL 1"   | 2
  standing       | "STANDING"   | 1
}

type Damage = missing | bare | unclosed | bad_escape | half_pair | line_break | followed

fn Damage.applied_to(self, text: Str) -> Text {
  open = "{json.quote(text).trim_suffix(`"`)}"
  match self {
    :missing => ""
    :bare => "mal"
    :unclosed => open
    :bad_escape => open + `\q"`
    :half_pair => open + `\ud83d"`
    :line_break => "{open}\nAPPEAL 1 \"mal\" \"I did it\"\n\""
    :followed => open + `" there`
  }
}

test "a forum line with any string damaged saves nothing, and nothing is run after it" (
  request: Request,
  damage: Damage,
  damages_first: Bool,
  writing: Writing,
) {
  var strings = List.filled(request.string_count, json.quote("mal"))
  strings[if damages_first { 0 } else { strings.size - 1 }] = damage.applied_to(text_of(writing))
  with_server(() => {
    strike(1, "spam")
    record = send("bo", "CASE 1\nCONTEXT 1")
    expect_cut_off("{request.start} {strings.join(" ")}")
    expect send("bo", "CASE 1\nCONTEXT 1") == record
  })
}
