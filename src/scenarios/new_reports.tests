// Reports that arrive after TAKE, which refuse one CONFIRM. session_model.tests has generated ones.
import tasks
import server/scenarios { set_disk_fault, write_bytes }
import ../main { with_server }
import ./helpers { clean_record, refusal, report, run, send, sign_in, status, strike }

with scenarios

test "a strike isn't saved until the moderator is told that another version was reported" {
  with_server(() => {
    run("forum", [`POST 5 5 "kim" "Cats"`, `REPORT 5 "dee" "Off topic"`])
    run("ann", ["TAKE 5", "RULE off_topic"])
    run("forum", [`EDIT 5 "I know where you live"`, `REPORT 5 "zoe" "A threat"`])
    expect send("ann", "CONFIRM")
      == "ERR new_reports more reports have arrived, so TAKE the post again"
    expect refusal("ann", "CONFIRM") == "no_preview"
    expect send("forum", `STANDING "kim"`) == clean_record
    expect refusal("bo", "TAKE 5") == "held"

    expect send("ann", "TAKE 5").contains("\n  other versions waiting: 2\n")
    run("ann", ["TAKE 5 2", "RULE harassment"])
    expect status("ann", "CONFIRM") == "OK confirmed"
  })
}

test "new reports refuse one dismissal or strike for each TAKE, and no ruling on an appeal" {
  with_server(() => {
    run("forum", [`POST 6 6 "lou" "12 Elm Road"`, `REPORT 6 "pal" "Dull"`])
    run("ann", ["TAKE 6"])
    run("forum", [`REPORT 6 "kim" "That is my home address"`])
    expect send("ann", "DISMISS")
      == "  no strike against lou for post 6\nOK preview; CONFIRM applies it"
    expect refusal("ann", "CONFIRM") == "new_reports"

    run("ann", ["RULE privacy"])
    run("forum", [`REPORT 6 "dee" "An address"`])
    expect status("ann", "CONFIRM") == "OK confirmed"

    run("forum", [`APPEAL 6 "lou" "Please"`])
    run("bo", ["MODE appeals", "TAKE 6", "UPHOLD"])
    run("forum", [`REPORT 6 "zoe" "An address"`])
    expect status("bo", "CONFIRM") == "OK confirmed"
  })
}

test "an edit, a repeated report and another post's report aren't new reports" {
  with_server(() => {
    report(4, "sam")
    run("ann", ["TAKE 4", "DISMISS"])
    run("forum", [`REPORT 4 "dee" "Again"`, `EDIT 4 "Bye"`])
    report(2, "zed")
    expect status("ann", "CONFIRM") == "OK confirmed"
  })
}

test "a judged version's report is new too, even once it's been read with REPORTS" {
  with_server(() => {
    report(1, "mal")
    run("ann", ["TAKE", "DISMISS", "CONFIRM"])
    run("forum", [`EDIT 1 "Bye"`, `REPORT 1 "dee" "Rude"`])
    run("ann", ["TAKE 1"])
    run("forum", [`REPORT 1 1 "zoe" "Late"`])
    expect send("ann", "REPORTS 1").contains("zoe (version 1): Late")
    run("ann", ["DISMISS"])
    expect refusal("ann", "CONFIRM") == "new_reports"
    run("ann", ["RELEASE"])
    expect refusal("ann", "DISMISS") == "not_held"

    // The next TAKE has a warning of its own.
    run("ann", ["TAKE 1"])
    run("forum", [`REPORT 1 1 "kim" "Later"`])
    run("ann", ["DISMISS"])
    expect refusal("ann", "CONFIRM") == "new_reports"
    run("ann", ["DISMISS"])
    expect status("ann", "CONFIRM") == "OK confirmed"
  })
}

test "stale and not_held come before new_reports, and don't use it up" {
  with_server(() => {
    report(2, "mal")
    run("bo", ["TAKE 2", "RULE spam"])
    run("forum", [`REPORT 2 "zoe" "A threat"`])
    strike(1, "spam")
    expect refusal("bo", "CONFIRM") == "stale"

    run("bo", ["RULE spam"])
    sign_in("laptop", "bo")
    run("laptop", ["RELEASE"])
    expect refusal("bo", "CONFIRM") == "not_held"

    // What TAKE shows on another connection doesn't count as seen on this one.
    run("laptop", ["TAKE 2"])
    run("bo", ["RULE spam"])
    expect refusal("bo", "CONFIRM") == "new_reports"
  })
}

test "a report that's still being saved when CONFIRM arrives is a new report" {
  with_server(() => {
    report(1, "mal")
    run("ann", ["TAKE", "DISMISS"])
    set_disk_fault(:slow(2s))
    expect write_bytes("forum", "REPORT 1 \"zoe\" \"A threat\"\n", 100ms).bytes().is_empty()
    expect refusal("ann", "CONFIRM") == "new_reports"
    expect send("ann", "TAKE").contains("zoe: A threat")
  })
}

test "a report that races with TAKE is either shown by it or is a new report" {
  with_server(() => {
    report(1, "mal")
    lines = [("ann", "TAKE"), ("forum", `REPORT 1 "zoe" "A threat"`)]
    first = each(0..2)
    answers = simulate(only: [], () => {
      tasks.map(lines[first..] + lines[..first], ((caller, line)) => send(caller, line))
    })

    run("ann", ["DISMISS"])
    expect (refusal("ann", "CONFIRM") == "new_reports")
      != answers.any(answer => answer.contains("zoe: A threat"))
  })
}
