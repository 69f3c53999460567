// Saving posts and their edits, and reading them with CONTEXT.
import tasks
import server/scenarios { power_loss, set_disk_fault, start }
import ../main { with_server }
import ./helpers { escaped, expect_cut_off, refusal, run, send, sign_in }

with scenarios

// ## Posts

test "a post's context is the three posts on each side of it in its own thread" {
  with_server(() => {
    for id in reverse 1..=18 { run("forum", ["POST {id} {id % 2} \"mal\" \"Text {id}\""]) }
    expect send("ann", "CONTEXT 9") == """
        thread 1
          3 mal: Text 3
          5 mal: Text 5
          7 mal: Text 7
        > 9 mal: Text 9
          11 mal: Text 11
          13 mal: Text 13
          15 mal: Text 15
      OK post 9
      """
    expect refusal("ann", "CONTEXT 19") == "no_post"
  })
}

test "a post can be sent again but not changed, even after a power failure" {
  with_server(() => {
    expect send("forum", `POST 1 7 "mal" "Buy my pills"`) == "OK saved"
    power_loss()
    start([])
    sign_in("again", "forum")
    expect refusal("again", `POST 1 7 "mal" "Hello"`) == "post_differs"
    expect send("again", "post  1 7 \"mal\"  \"Buy my pills\" \r") == "OK saved"
  })
}

test "a repeated post needs its own thread, author and text, and changes nothing" {
  with_server(() => {
    run("forum", [`POST 1 7 "mal" "One"`, `EDIT 1 "Two"`, `EDIT 1 "Three"`])
    run("forum", [`POST 2 8 "mal" "Hi"`, `EDIT 2 "Bye"`])
    for text in ["One", "Two", "Three"] {
      expect send("forum", "POST 1 7 \"mal\" \"{text}\"") == "OK saved"
      expect refusal("forum", "POST 1 8 \"mal\" \"{text}\"") == "post_differs"
      expect refusal("forum", "POST 1 7 \"zed\" \"{text}\"") == "post_differs"
    }

    expect refusal("forum", `POST 1 7 "mal" "Bye"`) == "post_differs"
    expect send("bo", "CONTEXT 1").lines()[1] == "  > 1 mal (version 3 of 3): Three"
  })
}

// ## Edits

test "an edit saves the next version, and every version can be read" {
  with_server(() => {
    run("forum", [`POST 1 7 "mal" "Hello"`, `POST 2 7 "zed" "Hi"`])
    for _ in 0..2 { expect send("forum", `EDIT 1 "Buy pills"`) == "OK version 2" }
    expect send("forum", `EDIT 1 "Hello"`) == "OK version 3"
    expect send("forum", `POST 1 7 "mal" "Buy pills"`) == "OK saved"
    expect refusal("forum", `POST 1 7 "mal" "Other"`) == "post_differs"
    expect refusal("forum", `EDIT 99 "x"`) == "no_post"
    expect_cut_off("EDIT 1 Bye")

    expect send("bo", "CONTEXT 2") == """
        thread 7
          1 mal (version 3 of 3): Hello
        > 2 zed: Hi
      OK post 2
      """
    expect send("bo", "CONTEXT 1").lines()[1] == "  > 1 mal (version 3 of 3): Hello"
    expect send("bo", "CONTEXT 1 2").lines()[1] == "  > 1 mal (version 2 of 3): Buy pills"
    for version in [0, 4] { expect refusal("bo", "CONTEXT 1 {version}") == "no_version" }
    expect refusal("bo", "CONTEXT 1 x") == "usage"
    expect refusal("bo", "CASE 1") == "no_case"
  })
}

test "a post that was never edited has just version 1, and doesn't say so" {
  with_server(() => {
    run("forum", [`POST 1 7 "mal" "Hello"`])
    expect send("forum", `EDIT 1 "Hello"`) == "OK version 1"
    expect send("bo", "CONTEXT 1 1") == "  thread 7\n  > 1 mal: Hello\nOK post 1"
    for version in ["0", "2", "{Int.max_value()}", "9".repeat(20)] {
      expect refusal("bo", "CONTEXT 1 {version}") == "no_version"
      expect refusal("bo", "CONTEXT 2 {version}") == "no_post"
    }

    for rest in ["1 -1", "1 1x", "1 1 1", "2 x"] {
      expect refusal("bo", "CONTEXT {rest}") == "usage"
    }

    expect send("bo", "HELP").contains("\n  CONTEXT post [version] ")
  })
}

test "an edit has a post's limits, and one that's refused takes no number" {
  with_server(() => {
    run("forum", [`POST 1 7 "mal" "Hello"`])
    expect refusal("forum", `EDIT x "Hi"`) == "bad_id"
    expect refusal("forum", "EDIT 1 {escaped("a".repeat(65_537))}") == "bad_text"
    set_disk_fault(:full)
    expect refusal("forum", `EDIT 1 "Hi"`) == "not_saved"
    set_disk_fault(:ok)
    expect send("forum", "EDIT 1 {escaped("a".repeat(65_536))}") == "OK version 2"
    expect send("forum", `EDIT 1 ""`) == "OK version 3"
  })
}

test "edits that arrive at once get different versions, and each keeps its own text" {
  with_server(() => {
    run("forum", [`POST 1 7 "mal" "Hello"`])
    texts: List<Text> = ["a", "b", "c"]
    for text in texts { sign_in(text, "forum") }
    answers = simulate(only: [], () => tasks.map(texts, text => send(text, "EDIT 1 \"{text}\"")))
    for at, answer in answers {
      version = answer.trim_prefix("OK version ")
      expect send("bo", "CONTEXT 1 {version}").lines()[1]
        == "  > 1 mal (version {version} of 4): {texts[at]}"
    }
  })
}
