// How a reply is written. It ends with one line that begins with OK or ERR.
import ./refusal { Refusal }

pub fn ok(summary: Str) -> Text { "OK {summary}\n" }

pub fn refused(refusal: Refusal) -> Text { "ERR {refusal.name} {refusal.message}\n" }
