// The values that commands carry. Each is checked once, where it's read.
import json
import ./refusal { Refusal }

pub const max_body_size = 65_536

// The forum chooses both kinds of number. Within a thread, a later post has a higher one.
pub type PostId = distinct Int
pub type ThreadId = distinct Int

// A post's first text is version 1, and each edit adds the next.
pub type Version = Int

// A member's or a moderator's name on the forum, which may have single spaces between its words.
pub type Name = Text where is_name(it)

// A post's text, which is empty if the post has only a picture.
pub type Body = Text where it.size <= max_body_size

// Why a member reports a post, or appeals.
pub type Reason = Text where 1 <= it.size <= 8_192

fn is_name(text: Str) -> Bool {
  text.size <= 128 and text.split(' ').all(word => is_word(word))
}

fn is_word(text: Str) -> Bool {
  not text.is_empty() and text.chars.all(c => not c.is_space() and not c.is_unsafe_to_print())
}

// The part of a line that hasn't been read yet.
pub type Words { rest: Str }

pub fn Words.new(line: [u8]) -> Words {
  text = line.utf8() else fail Refusal.bad_encoding
  Words { rest: text.trim() }
}

pub fn Words.is_empty(self) -> Bool { @rest.is_empty() }

pub fn Words.finish(self) {
  if not @is_empty() { fail Refusal.usage }
}

// A line without the JSON strings that its command takes, or with more after them.
pub data BadQuoting {}

// Checks that what's left is that many words and then that many strings, whatever their values. If
// it `allows_version`, a word of digits may come between them.
pub fn Words.check_quoting(self, numbers: Size, strings: Size, allows_version: Bool = false)
    fails BadQuoting {
  var ahead = copy self
  {
    for _ in 0..numbers { _ = ahead.word() }
    if allows_version { _ = ahead.optional_version() }
    for _ in 0..strings { _ = ahead.string() }
    ahead.finish()
  } catch _ {
    fail BadQuoting {}
  }
}

// A command's name, or another word that may be typed in either case.
pub fn Words.keyword(edit self) -> Text { @word().lower_ascii() }

pub fn Words.word(edit self) -> Text {
  if @is_empty() { fail Refusal.usage }
  (word, rest) = @rest.cut(' ')
  @rest = (rest else "").trim_start()
  word
}

// Decodes a JSON string, which has to be followed by a space or the end of the line.
fn Words.string(edit self) -> Text {
  size = quoted_size(@rest) else fail Refusal.usage
  (quoted, rest) = (@rest[..size], @rest[size..])
  if not (rest.is_empty() or rest.starts_with(" ")) { fail Refusal.usage }
  @rest = rest.trim_start()

  // The other decoders replace half a surrogate pair, so two names could be read as one.
  json.decode_strict<Text>(quoted) catch _ { fail Refusal.usage }
}

// The size of the string that `text` begins with, including both of its quotes.
fn quoted_size(text: Str) -> Int? {
  if not text.starts_with(`"`) { return none }
  var at = 1
  while at < text.size {
    if text[at] == '"' { return at + 1 }
    at += if text[at] == '\\' { 2 } else { 1 }
  }

  none
}

pub fn Words.remainder(edit self) -> Text { replace(edit @rest, "") }

fn Words.number(edit self) -> Int { @word().parse_digits(10) else fail Refusal.bad_id }

pub fn Words.post(edit self) -> PostId { PostId(@number()) }
pub fn Words.thread(edit self) -> ThreadId { ThreadId(@number()) }
pub fn Words.name(edit self) -> Name { Name.of(@string()) else fail Refusal.bad_name }
pub fn Words.body(edit self) -> Body { Body.of(@string()) else fail Refusal.bad_text }
pub fn Words.reason(edit self) -> Reason { Reason.of(@string()) else fail Refusal.bad_text }

// A version may be left out, at the end of a line or before a string. A number that's too large to
// read is still one that no post has.
pub fn Words.optional_version(edit self) -> Version? {
  if @is_empty() or @rest.starts_with(`"`) { return none }
  word = @word()
  if not word.bytes.all(byte => byte.is_digit()) { fail Refusal.usage }
  word.parse_digits(10) else Int.max_value()
}

// A page that's left out is the first. Returns none if what was typed isn't a number.
pub fn Words.page(edit self) -> Int? {
  if @is_empty() { 1 } else { @word().parse_digits(10) }
}

// A person may leave the quotes off a name of one word, unless it begins with a quote itself.
pub fn Words.typed_name(edit self) -> Name {
  Name.of(if @rest.starts_with(`"`) { @string() } else { @word() }) else fail Refusal.bad_name
}
