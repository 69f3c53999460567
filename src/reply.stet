// How a reply is written: any number of indented lines, and then one that begins with OK or ERR.
import error
import time
import ./refusal { Refusal }

pub fn ok(summary: Str, details: [Text] = []) -> Text {
  var text = ""
  for detail in details { text.add("  {displayed(detail)}\n") }
  text.add("OK {summary}\n")
  text
}

// Members write some of what's in a detail. So each line after its first is marked, and can't pass
// for one of the server's, and whatever else could control a terminal is escaped.
fn displayed(detail: Str) -> Text {
  text = detail.replace("\r\n", "\n")

  // A list of the lines could take several times the memory of the reply.
  var shown = "", separator: Str = ""
  for line in text.split('\n') {
    shown.add(separator)
    shown.add(error.printable(line, Int.max_value()))
    separator = "\n      | "
  }

  shown
}

pub fn refused(refusal: Refusal) -> Text { "ERR {refusal.name} {refusal.message}\n" }

pub fn time_text(moment: Moment) -> Text { "{time.Timestamp.of(moment)}" }
