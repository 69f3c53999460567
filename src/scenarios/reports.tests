// Filing reports, and who can read them.
import server/scenarios
import ../main { with_server }
import ../reply
import ./helpers {
  empty_record, exchange, expect_cut_off, refusal, report, run, screen, send, sign_in,
}

with scenarios

// ## Filing a report

test "a report needs a known post and a reason" {
  with_server(() => {
    expect refusal("forum", `REPORT 1 "dee" "Spam"`) == "no_post"
    run("forum", [`POST 1 7 "mal" "Hi"`])
    expect refusal("forum", `REPORT 1 "dee" ""`) == "bad_text"
    expect send("ann", "QUEUE") == "OK 0 waiting for you"
  })
}

test "a member may report each version once, and reports are listed by version and then by name" {
  with_server(() => {
    run("forum", [`POST 1 7 "mal" "Text 1"`, `REPORT 1 "zoe" "First"`, `REPORT 1 "dee" "First"`])
    for version in 2..=10 {
      run("forum", ["EDIT 1 \"Text {version}\""])
      for reason in ["Again", "Ignored"] {
        for name in ["eve", "dee"] { run("forum", ["REPORT 1 \"{name}\" \"{reason}\""]) }
      }
    }

    run("forum", [`REPORT 1 "zoe" "Last"`])
    var listed: List<Text> = ["dee (version 1): First", "zoe (version 1): First"]
    for version in 2..=10 {
      for name in ["dee", "eve"] { listed.push("{name} (version {version}): Again") }
    }

    expect exchange("bo", "REPORTS 1") == reply.ok("page 1 of 2", listed)
    expect send("bo", "REPORTS 1 2") == "  zoe (version 10): Last\nOK page 2 of 2"
    expect send("forum", "CASE 1")
      == "  21 reports\n    {listed.join("\n    ")}\n    and 1 more\nOK reported"
  })
}

test "a threat that's edited away before its report arrives can still be struck" {
  with_server(() => {
    run("forum", [`POST 1 1 "mal" "I know where you live"`, `EDIT 1 "Cats"`])
    expect send("forum", `REPORT 1 1 "dee" "A threat"`) == "OK reported"
    expect refusal("ann", "TAKE 1 2") == "not_waiting"
    expect send("ann", "TAKE 1") == """
        thread 1
        > 1 mal (version 1 of 2): I know where you live
        1 report
          dee (version 1): A threat
      OK you have post 1; RULE name, DISMISS or RELEASE
      """
    run("ann", ["RULE harassment", "CONFIRM"])
    expect send("ann", "REPORTER dee").lines()[1] == "  post 1 by mal (version 1), struck: A threat"
  })
}

test "a report of a version that wasn't saved gets no_version, after any other refusal" {
  with_server(() => {
    run("forum", [`POST 2 2 "zed" "Hello"`])
    expect refusal("forum", "EDIT 2 \"{"x".repeat(65_537)}\"") == "bad_text"
    for version in ["2", "0", "5", "9".repeat(20)] {
      expect refusal("forum", "REPORT 2 {version} \"dee\" \"An advert\"") == "no_version"
      expect refusal("forum", "REPORT x {version} \"dee\" \"An advert\"") == "bad_id"
      expect refusal("forum", "REPORT 2 {version} \"\" \"An advert\"") == "bad_name"
      expect refusal("forum", "REPORT 2 {version} \"dee\" \"\"") == "bad_text"
      expect refusal("forum", "REPORT 99 {version} \"dee\" \"An advert\"") == "no_post"
    }

    expect refusal("forum", "CASE 2") == "no_case"
  })
}

test "a report's version is one word of digits, and an appeal has none" {
  with_server(() => {
    run("forum", [`POST 2 2 "zed" "Hello"`])
    beginning =
      each("REPORT 2 x", `REPORT 2 "1"`, "REPORT 2 1x", "REPORT 2 -1", "REPORT 2 1 1", "APPEAL 2 1")
    expect_cut_off("{beginning} \"dee\" \"Dull\"")
    expect refusal("ann", "CASE 2") == "no_case"
  })
}

// ## Reading a post's reports

test "the report behind twenty others can be read" {
  with_server(() => {
    names = List.filled_by(20, at => "a{(at + 1).zero_pad(2)}")
    run("forum", [`POST 5 10 "mal" "12 Elm Road"`])
    for name in names { run("forum", ["REPORT 5 \"{name}\" \"Fine\""]) }
    run("forum", [`REPORT 5 "zoe" "That is my home address"`])
    expect send("bo", "REPORTS 5 2") == "  zoe: That is my home address\nOK page 2 of 2"
    expect send("bo", "REPORTS 5")
      == names.map(name => "  {name}: Fine\n").join("") + "OK page 1 of 2"
    for page in [0, 3] { expect refusal("bo", "REPORTS 5 {page}") == "usage" }
  })
}

test "CASE counts the reports after its first 20, and only its total has a comma" {
  with_server(() => {
    report(1, "mal")
    for number in 1_001..=1_019 { run("forum", ["REPORT 1 \"eve{number}\" \"Dull\""]) }
    listed =
      "    dee: An advert\n" + List.filled_by(19, at => "    eve{1_001 + at}: Dull\n").join("")
    expect send("ann", "CASE 1") == "  20 reports\n{listed}OK reported"

    for number in 2_001..=3_001 { run("forum", ["REPORT 1 \"eve{number}\" \"Dull\""]) }
    expect send("ann", "CASE 1") == "  1,021 reports\n{listed}    and 1001 more\nOK reported"
    expect send("ann", "REPORTS 1 52") == "  eve3001: Dull\nOK page 52 of 52"
  })
}

test "REPORTS is refused for no case, then for the author, and then for no such page" {
  with_server(() => {
    report(1, "ann")
    run("forum", [`POST 2 7 "ann" "Hi"`])
    for page in ["0", "2", "3", "-1", "x", "{Int.max_value()}", "9".repeat(20)] {
      expect refusal("ann", "REPORTS 2 {page}") == "no_case"
      expect refusal("ann", "REPORTS 1 {page}") == "own_post"
      expect refusal("bo", "REPORTS 1 {page}") == "usage"
    }

    for post in [2, 3] { expect refusal("bo", "REPORTS {post}") == "no_case" }
    for line in ["REPORTS", "REPORTS 1 1 1"] { expect refusal("bo", line) == "usage" }
    expect refusal("bo", "REPORTS x") == "bad_id"
    expect send("bo", "HELP").contains("\n  REPORTS post [page] ")
  })
}

test "reports can be read while a colleague has the case, and after it's judged" {
  with_server(() => {
    report(1, "mal")
    run("ann", ["TAKE"])
    expect send("bo", "REPORTS 1") == "  dee: An advert\nOK page 1 of 1"
    run("ann", ["DISMISS", "CONFIRM"])
    run("forum", [`REPORT 1 "eve" "Still spam"`])
    expect send("ann", "REPORTS 1") == "  dee: An advert\n  eve: Still spam\nOK page 1 of 1"
  })
}

type ReportCount = Int where 1 <= it <= 61

test "a post's pages have each of its reports once, in the order of their reporters" (
  count: ReportCount,
  others: List<u8>,
) {
  with_server(() => {
    for post in [4, 6] { report(post, "mal") }
    run("forum", [`POST 5 10 "mal" "Hi"`])
    numbers = Set.of(others.map(number => Int(number)) + List.filled_by(count, at => at))
    names = numbers.keys().map(number => "Eve {number}")
    for name in names { run("forum", ["REPORT 5 \"{name}\" \"From\\n{name}\""]) }

    pages = names.sorted().chunks(20).list()
    for at, page in pages {
      listed = page.map(name => "  {name}: From\n      | {name}\n").join("")
      expect send("bo", "REPORTS 5 {at + 1}") == "{listed}OK page {at + 1} of {pages.size}"
    }

    expect refusal("bo", "REPORTS 5 {pages.size + 1}") == "usage"
  })
}

// ## Reports of a moderator's own post

test "a moderator is only told how many reported their own post" {
  with_server(() => {
    sign_in("lee", "lee")
    run("forum", [`POST 4 9 "Cy Lee" "Go away"`, `REPORT 4 "dee" "A bully"`])
    expect send("lee", "CASE 4") == "  1 report\nOK reported"
    for line in ["REPORTS 4", "TAKE 4"] { expect refusal("lee", line) == "own_post" }
    for caller in ["bo", "cy", "forum"] {
      expect send(caller, "CASE 4") == "  1 report\n    dee: A bully\nOK reported"
    }

    run("bo", ["TAKE 4", "DISMISS", "CONFIRM"])
    expect screen("lee", "CASE 4") == """
        1 report
        judged by bo at TIME, no rule was broken
      OK dismissed
      """
  })
}

test "a moderator is only told how many reported all the versions of their own post" {
  with_server(() => {
    sign_in("lee", "lee")
    run("forum", [`POST 7 12 "Cy Lee" "Go away"`, `REPORT 7 "dee" "A bully"`])
    run("forum", [`EDIT 7 "Go away now"`, `REPORT 7 "dee" "Worse"`, `REPORT 7 "dee" "Worse"`])
    expect send("lee", "CASE 7") == "  2 reports\nOK reported"
    for line in ["TAKE 7", "TAKE 7 2", "REPORTS 7"] { expect refusal("lee", line) == "own_post" }
    expect send("bo", "REPORTS 7")
      == "  dee (version 1): A bully\n  dee (version 2): Worse\nOK page 1 of 1"
  })
}

// Post 1 is Cy's, and its reporters' names and reasons all say "secret".
fn expect_reports_kept_from_cy() {
  record = send("forum", "CASE 1")
  (_, rulings) = record.cut_text("    and 1 more\n")
  expect send("cy", "CASE 1") == "  21 reports\n{rulings else panic("the forum sees the reports")}"
  for name in ["secret1", "secret21"] { expect send("cy", "REPORTER {name}") == empty_record }

  for line in send("cy", "HELP").lines() {
    command = line.words().first() else panic("HELP has no blank lines")
    if command is "QUIT" | "OK" { continue }
    for mode in ["reports", "appeals"] {
      for arguments in ["", "1", "1 1", "1 2", "cy"] {
        expect not send("cy", "MODE {mode}\n{command} {arguments}").contains("secret")
      }
    }
  }
}

test "no command shows a moderator who reported their post or why, at any stage" {
  with_server(() => {
    run("forum", [`POST 1 7 "cy" "Go away"`])
    edited_before = each(0, 11)
    for number in 1..=21 {
      if number == edited_before { run("forum", [`EDIT 1 "Go away now"`]) }
      run("forum", ["REPORT 1 \"secret{number}\" \"A secret\""])
    }

    expect_reports_kept_from_cy()

    ending = each("DISMISS", "UPHOLD", "OVERTURN")
    run("ann", ["TAKE", if ending == "DISMISS" { "DISMISS" } else { "RULE spam" }, "CONFIRM"])
    expect_reports_kept_from_cy()
    if ending == "DISMISS" { return }

    run("forum", [`APPEAL 1 "cy" "Please"`])
    expect_reports_kept_from_cy()
    run("bo", ["MODE appeals", "TAKE", ending, "CONFIRM"])
    expect_reports_kept_from_cy()
  })
}
