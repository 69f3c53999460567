// Crashes, bad disks and lost connections never leave a change half made, or lose a confirmed one.
import server/scenarios { set_disk_fault, write_bytes }
import ../main { with_server }
import ./helpers { appeal_to_bo, clean_record, refusal, report, run, send, sign_in, status, strike }

with scenarios

test "a post that can't be saved is refused" {
  with_server(() => {
    set_disk_fault(:full)
    expect refusal("forum", `POST 1 7 "mal" "Hi"`) == "not_saved"
    set_disk_fault(:ok)
    expect send("forum", `POST 1 7 "mal" "Hello"`) == "OK saved"
  })
}

test "a ruling that couldn't be saved is confirmed after a new preview" {
  with_server(() => {
    report(1, "mal")
    run("ann", ["TAKE", "RULE spam"])
    set_disk_fault(:full)
    expect refusal("ann", "CONFIRM") == "not_saved"
    set_disk_fault(:ok)
    expect refusal("ann", "CONFIRM") == "no_preview"
    run("ann", ["RULE spam", "CONFIRM"])
    expect status("forum", `STANDING "mal"`) == "OK points=2 suspended_until=none"
  })
}

// A save can outlast the connection that asked for it. Any change is answered after those before
// it, so this makes one that has no effect.
fn wait_for_saves() {
  sign_in("waiting", "cy")
  run("waiting", ["RELEASE"])
}

test "a strike whose connection is lost during a slow save isn't shown until it's on disk" {
  with_server(() => {
    report(1, "mal")
    run("ann", ["TAKE", "RULE spam"])
    set_disk_fault(:slow(2s))
    _ = write_bytes("ann", "CONFIRM\n", 100ms)
    scenarios.close("ann")
    expect send("forum", `STANDING "mal"`) == clean_record
    expect status("forum", "CASE 1") == "OK reported"

    wait_for_saves()
    expect status("forum", `STANDING "mal"`) == "OK points=2 suspended_until=none"
    expect status("forum", "CASE 1") == "OK struck"
  })
}

test "whatever fails, a strike is saved whole or not at all, and a confirmed one is kept" {
  with_server(() => {
    report(1, "mal")
    run("ann", ["TAKE", "RULE spam"])
    answer = simulate(() => status("ann", "CONFIRM"))

    wait_for_saves()
    sign_in("after", "ann")
    (standing, retake) = (status("after", "STANDING mal"), status("after", "TAKE 1"))
    was_saved =
      standing == "OK points=2 suspended_until=none" and retake.starts_with("ERR not_waiting")
    was_dropped = standing == clean_record and retake.starts_with("OK you have post 1")
    expect was_saved or was_dropped
    if answer == "OK confirmed" { expect was_saved }
    if answer.starts_with("ERR not_saved") { expect was_dropped }
  })
}

test "whatever fails, a strike is overturned whole or not at all" {
  with_server(() => {
    strike(1, "spam")
    appeal_to_bo(1)
    run("bo", ["OVERTURN"])
    answer = simulate(() => status("bo", "CONFIRM"))

    wait_for_saves()
    sign_in("after", "forum")
    (stage, standing) = (status("after", "CASE 1"), status("after", `STANDING "mal"`))
    was_saved = stage == "OK overturned" and standing == clean_record
    was_dropped = stage == "OK appealed" and standing == "OK points=2 suspended_until=none"
    expect was_saved or (was_dropped and answer != "OK confirmed")
  })
}
