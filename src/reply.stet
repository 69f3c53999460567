// How a reply is written: any number of indented lines, and then one that begins with OK or ERR.
import error
import runtime
import tasks
import time
import ./refusal { Refusal }

pub fn ok(summary: Str, details: [Text] = []) -> Text {
  var text = ""
  for detail in details { text.add("  {displayed(detail)}\n") }
  text.add("OK {summary}\n")
  text
}

// Members write some of what's in a detail. So each line after its first is marked, and can't pass
// for one of the server's, and whatever else could control a terminal is escaped.
fn displayed(detail: Str) -> Text {
  text = detail.replace("\r\n", "\n")

  // A list of the lines could take several times the memory of the reply.
  var shown = "", separator: Str = ""
  for line in text.split('\n') {
    shown.add(separator)
    shown.add(error.printable(line, Int.max_value()))
    separator = "\n      | "
  }

  shown
}

// Builds a reply, or fails with `busy` if there's no room to build it and send it. Use it for any
// reply whose size depends on the saved data.
pub fn unless_busy(build: concurrent fn() -> Text fails Refusal) -> Text fails Refusal {
  in_own_task(() => {
    text = build()
    if not has_room_to_send(text.size) { fail Refusal.busy }
    text
  })
}

// The connection's own task has to copy a reply and may buffer it, and is ended if there's no room.
fn has_room_to_send(size: Size) -> Bool {
  if size <= 4 << 10 { return true }  // Any task may use this much.
  limit = runtime.read(:memory_limit) else return true

  // A large task is stopped sooner than `reserve` refuses, by up to a 32nd of the limit.
  margin = min(size, limit / 32) + (256 << 10)
  runtime.reserve(size + margin, is_lasting: false) is not none
}

// Runs work that only reads, so that if memory runs out, it's refused and the connection lives on.
pub fn in_own_task<T: Copy + Owned>(work: concurrent fn() -> T fails Refusal) -> T fails Refusal {
  tasks.isolated(() => {
    // With memory full, a task only gets an eighth of what's spare until it has had a side effect.
    // That's too little for a long TAKE, so members could keep a post from being judged.
    tasks.mark_side_effect()
    work()
  }) catch tasks.StopReport(stop) {
    if stop.reason is :panic { panic("a command that only reads has panicked") }
    fail Refusal.busy
  }
}

pub fn refused(refusal: Refusal) -> Text { "ERR {refusal.name} {refusal.message}\n" }

pub fn time_text(moment: Moment) -> Text { "{time.Timestamp.of(moment)}" }
