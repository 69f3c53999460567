// How a reply is written: any number of indented lines, and then one that begins with OK or ERR.
import error
import time
import ./refusal { Refusal }

// Members write some of what's in `details`, so it's escaped before it reaches a terminal.
pub fn ok(summary: Str, details: [Text] = []) -> Text {
  var text = ""
  for line in details { text.add("  {error.printable(line, Int.max_value())}\n") }
  text + "OK {summary}\n"
}

pub fn refused(refusal: Refusal) -> Text { "ERR {refusal.name} {refusal.message}\n" }

pub fn time_text(moment: Moment) -> Text { "{time.Timestamp.of(moment)}" }
