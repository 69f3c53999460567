// A member's record as a reporter, which REPORTER lists.
import tasks
import server/scenarios { write_bytes }
import ../main { with_server }
import ./helpers { all_records, empty_record, refusal, report, run, send, sign_in, status }

with scenarios

fn report_two_posts() {
  run("forum", [
    `POST 10 1 "mal" "Buy pills"`,
    `POST 9 1 "zed" "You idiot"`,
    `REPORT 10 "dee" "An advert"`,
    `REPORT 9 "dee" "Rude"`,
    `REPORT 9 "dee" "Very rude"`,
    `REPORT 9 "Dee Fox" "Nasty\nOK confirmed"`,
  ])
}

test "REPORTER lists just that member's reports, in the order of their posts" {
  with_server(() => {
    report_two_posts()
    expect send("ann", "REPORTER dee") == """
        2 reports, 0 dismissed
        post 9 by zed, waiting: Rude
        post 10 by mal, waiting: An advert
      OK page 1 of 1
      """
    expect send("ann", `REPORTER "Dee Fox" 1`) == """
        1 report, 0 dismissed
        post 9 by zed, waiting: Nasty
            | OK confirmed
      OK page 1 of 1
      """
    expect send("ann", "REPORTER Dee") == empty_record
  })
}

test "REPORTER needs a name, and a page that exists" {
  with_server(() => {
    report_two_posts()
    for arguments in ["", "Dee 2", "Dee Fox", "dee 1 1", `"dee`] {
      expect refusal("ann", "REPORTER {arguments}") == "usage"
    }

    for page in ["0", "2", "-1", "x", "{Int.max_value()}", "9".repeat(20)] {
      expect refusal("ann", "REPORTER dee {page}") == "usage"
    }

    expect refusal("ann", `REPORTER ""`) == "bad_name"
    expect send("ann", "HELP").contains("\n  REPORTER member [page] ")
    answer = write_bytes("forum", "REPORTER \"dee\"\n", 1s)
    expect answer.bytes().starts_with("ERR unknown ") and answer.is_closed()
  })
}

test "a report's outcome is struck until the strike is overturned" {
  with_server(() => {
    report_two_posts()
    run("ann", ["TAKE 9", "RULE rudeness", "CONFIRM", "TAKE 10", "RULE spam", "CONFIRM"])
    both_struck = """
        2 reports, 0 dismissed
        post 9 by zed, struck: Rude
        post 10 by mal, struck: An advert
      OK page 1 of 1
      """
    expect send("ann", "REPORTER dee") == both_struck
    run("forum", [`APPEAL 9 "zed" "Please"`, `APPEAL 10 "mal" "Please"`])
    expect send("ann", "REPORTER dee") == both_struck

    run("bo", ["MODE appeals", "TAKE 9", "UPHOLD", "CONFIRM", "TAKE 10", "OVERTURN", "CONFIRM"])
    expect send("bo", "REPORTER dee") == """
        2 reports, 0 dismissed
        post 9 by zed, struck: Rude
        post 10 by mal, overturned: An advert
      OK page 1 of 1
      """
  })
}

test "each report has the outcome of its own version" {
  with_server(() => {
    run("forum", [`POST 4 2 "eve" "Nice day"`, `REPORT 4 "zoe" "Dull"`])
    run("ann", ["TAKE 4", "DISMISS", "CONFIRM"])
    run("forum", [`EDIT 4 "Cats"`, `REPORT 4 "zoe" "Off topic"`])
    run("forum", [`EDIT 4 "Buy pills"`, `REPORT 4 "zoe" "An advert"`])
    expect send("ann", "REPORTER zoe") == """
        3 reports, 1 dismissed
        post 4 by eve (version 1), dismissed: Dull
        post 4 by eve (version 2), waiting: Off topic
        post 4 by eve (version 3), waiting: An advert
      OK page 1 of 1
      """

    run("ann", ["TAKE 4 3", "REPORTER zoe", "RULE spam"])
    expect status("ann", "CONFIRM") == "OK confirmed"
    record = send("ann", "REPORTER zoe")
    expect record == """
        3 reports, 1 dismissed
        post 4 by eve (version 1), dismissed: Dull
        post 4 by eve (version 2), unjudged: Off topic
        post 4 by eve (version 3), struck: An advert
      OK page 1 of 1
      """

    run("forum", [`APPEAL 4 "eve" "Please"`])
    run("bo", ["MODE appeals", "TAKE 4", "OVERTURN", "CONFIRM"])
    expect send("ann", "REPORTER zoe") == record.replace("struck", "overturned")
  })
}

// Kim reports Sam's posts from `last` down to 101.
fn report_sams_posts(last: Int) {
  for post in reverse 101..=last {
    run("forum", ["POST {post} 3 \"sam\" \"Hi\"", "REPORT {post} \"kim\" \"Spam\""])
  }
}

test "each page of a reporter's record begins with the counts for all of it" {
  with_server(() => {
    report_sams_posts(121)
    run("ann", ["TAKE 121", "DISMISS", "CONFIRM"])
    listed = List.filled_by(20, at => "  post {101 + at} by sam, waiting: Spam\n").join("")
    expect send("ann", "REPORTER kim") == "  21 reports, 1 dismissed\n{listed}OK page 1 of 2"
    expect refusal("ann", "REPORTER kim 3") == "usage"
    expect send("ann", "REPORTER kim 2") == """
        21 reports, 1 dismissed
        post 121 by sam, dismissed: Spam
      OK page 2 of 2
      """
  })
}

test "a record that exactly fills its last page has no page after it" {
  with_server(() => {
    for page in 1..=2 {
      posts = List.filled_by(20, at => 20 * (page - 1) + at + 1)
      for post in posts { report(post, "mal") }
      listed = posts.map(post => "  post {post} by mal, waiting: An advert\n").join("")
      expect send("ann", if page == 1 { "REPORTER dee" } else { "REPORTER dee 2" })
        == "  {20 * page} reports, 0 dismissed\n{listed}OK page {page} of {page}"
      expect refusal("ann", "REPORTER dee {page + 1}") == "usage"
    }
  })
}

fn kims_pages(moderator: Str) -> List<Text> {
  [1, 2, 3].map(page => send(moderator, "REPORTER kim {page}"))
}

test "no line, count or page of REPORTER tells a moderator that a member reported their post" {
  with_server(() => {
    report_sams_posts(100 + each(0, 1, 20, 21))
    before = kims_pages("cy")
    post = each(1, 200)
    run("forum", ["POST {post} 7 \"cy\" \"Go away\"", "REPORT {post} \"kim\" \"A bully\""])
    expect kims_pages("cy") == before

    run("ann", ["TAKE {post}", "DISMISS", "CONFIRM"])
    expect kims_pages("cy") == before
    expect kims_pages("bo").any(page => page.contains("post {post} by cy, dismissed: A bully"))
  })
}

test "REPORTER leaves cases and holds alone, but ends a preview as any command does" {
  with_server(() => {
    for post in [1, 2] { report(post, "cy") }
    sign_in("ann again", "ann")
    run("ann again", ["TAKE 1", "RULE spam"])
    records = all_records()
    for moderator in ["ann again", "bo"] { run(moderator, ["REPORTER dee"]) }
    expect refusal("ann again", "CONFIRM") == "no_preview"
    expect all_records() == records
    expect refusal("bo", "TAKE 1") == "held"
  })
}

test "a reporter's counts agree with the lines, while others report and rule" {
  with_server(() => {
    report(1, "mal")
    run("forum", [`POST 2 7 "mal" "Hi"`])
    run("ann", ["TAKE 1", "DISMISS"])
    lines = [("ann", "CONFIRM"), ("bo", "REPORTER dee"), ("forum", `REPORT 2 "dee" "Dull"`)]
    first = each(0..3)
    answers = tasks.map(lines[first..] + lines[..first], ((caller, line)) => send(caller, line))
    record = answers.first_where(answer => answer.ends_with("OK page 1 of 1")) else panic("refused")
    total = record.count("  post ").with_noun("report")
    expect record.starts_with("  {total}, {record.count(", dismissed:")} dismissed\n")
  })
}
