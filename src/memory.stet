// Keeps a connection open when memory is full. The runtime ends a task that runs out of memory, so
// a large reply is built in a task of its own, and is refused as `busy` if it doesn't fit.
import runtime
import tasks
import ./refusal { Refusal }

// Sending takes some memory besides the reply's, such as the 64 KB that the listener may buffer.
// This is a round allowance for that, with room to spare, and isn't one of the runtime's limits.
const sending_allowance = 256 << 10

// Builds a reply, or fails with `busy` if there's no room to build it and send it. Use it for any
// reply whose size depends on the saved data.
pub fn unless_busy(build: concurrent fn() -> Text fails Refusal) -> Text fails Refusal {
  in_own_task(() => {
    text = build()
    if not has_room_to_send(text.size) { fail Refusal.busy }
    text
  })
}

// The connection's own task has to copy a reply and may buffer it, and is ended if there's no room.
fn has_room_to_send(size: Size) -> Bool {
  if size <= 4 << 10 { return true }  // Any task may use this much.
  limit = runtime.read(:memory_limit) else return true

  // A large task is stopped sooner than `reserve` refuses, by up to a 32nd of the limit. See
  // `calls` and `cut` in `stet doc serving.Split`.
  margin = min(size, limit / 32) + sending_allowance
  runtime.reserve(size + margin, is_lasting: false) is not none
}

// Runs work that only reads, so that if memory runs out, it's refused and the connection lives on.
pub fn in_own_task<T: Copy + Owned>(work: concurrent fn() -> T fails Refusal) -> T fails Refusal {
  tasks.isolated(() => {
    // With memory full, a task only gets an eighth of what's spare until it has had a side effect.
    // That's too little for a long TAKE, so members could keep a post from being judged.
    tasks.mark_side_effect()
    work()
  }) catch tasks.StopReport(stop) {
    if stop.reason is :panic { panic("a command that only reads has panicked") }
    fail Refusal.busy
  }
}
