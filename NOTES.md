# Notes

## Rules that must always hold
1. However often my post is edited and reported, it earns me at most one strike, and no version is
   judged twice.
2. Nobody hears an appeal against their own decision, and nobody rules on their own post.
3. After I win an appeal, my standing is exactly what it would have been without that strike, and
   none of my penalties is harsher.
4. A strike that has expired never counts toward a new penalty.
5. What I confirm is what I was shown in the preview, and a preview alone changes nothing.
6. A decision that the server has confirmed is never lost, rewritten or half applied.
7. Whatever I write, within the limits, is saved whole under my own name, and is never run as a
   command or read as the end of a reply.
8. A moderator can read every report of anyone else's post, but no command shows them a report of
   their own post, or who made it.
9. My report is filed under the very version that it names, or is refused. Unless the post has been
   struck, that version waits until a moderator has judged it.
10. No edit changes or hides the text that I reported. A ruling on a report or an appeal is always
    on the very text that the moderator's last successful `TAKE` showed on that connection.
11. Before my verdict on a report is saved, I'm told if more came since I took the post, yet no
    flood of reports or edits can stop me ruling.
12. Each line of my record as a reporter gives a report that I really made, and what became of the
    very version that I reported. Looking it up changes no case, hold or standing.

## Other rules
- A suspension starts when it's confirmed. Those that overlap are served together.
- A strike's time runs from its confirmation. A suspension runs its course even if the strikes that
  led to it expire.
- A member may appeal each strike once, at any time, even after it expires. The penalty runs while
  the appeal waits, and the hearing is final.
- A case shows the penalty as it was confirmed. `STANDING` shows it as later appeals have left it.
- A strike that stands earns at least a warning, even if an appeal takes its suspension away.
- An appeal gives no credit for days already served.
- A post's version 1 is the text that the forum first sent, even if that was only as another's
  context. Repeating the latest text adds no version, but going back to an older text does.
- A repeated `POST` may carry any version's text, with the same thread and author.
- A report that names no version is of the one that's latest when it arrives. Only a reported
  version can be judged.
- A dismissal clears one version, so a report of another, earlier or later, reopens the case. An
  edit alone doesn't.
- Once a post has been struck, even if that's overturned, none of its versions waits for a verdict.
- A verdict is on the version that `TAKE` last showed on that connection. If that has stopped
  waiting, a preview or `CONFIRM` gets `not_waiting`.
- An appeal is of the version that was struck. A moderator who only dismissed another may hear it.
- A moderator may judge a post that they reported, and hear its appeal if a colleague judged it.
- A member's second report of a version adds nothing. A report of a judged version, or of a post
  that has been struck, is only recorded.
- A moderator holds one case at a time, and keeps it through a lost connection, so a bare `TAKE`
  returns to it. A colleague may take it over 15 minutes after it was last taken.
- A hold is on the whole post, and any confirmation ends it. A `TAKE` that names no version takes
  the lowest that waits, even if the moderator last took another.
- `CONFIRM` is refused as stale if the preview would now come out differently. After any refusal,
  even `not_saved`, it needs a new preview. Edits and reports never make a preview stale.
- A report of any version brings `new_reports`, even of one that's been judged. Each connection goes
  by its own last successful `TAKE`, and reading the report with another command doesn't count.
  `stale` and the refusals before it come first, and don't use up the one warning.
- Names are compared exactly, so a renamed member or moderator is a new person. A name that the
  server hasn't seen has a clean record.
- A thread is shown in the order of its posts' numbers. A queue shows its oldest 20 cases, and a
  case its first 20 reports. Reports are in the order of their versions, and then of their
  reporters' names. Decisions are in the order that they were confirmed, whatever the clock said.
- A queue lists a post once. For reports, its time and place are those of its longest-waiting
  version, going by the saved times, and its count is that of its lowest waiting version. For
  appeals, the count is of the struck version's reports.
- A report that arrives while a moderator turns the pages takes its place in that order, which may
  be on a page that they've read. A page that isn't a number is one that doesn't exist.
- `REPORTER` answers as if the posts of the moderator who asks had never been reported, even by that
  moderator. Those reports are in no line, count or page, and nothing says that any were left out.
- In `REPORTER`, a report that came after its version was judged has that version's outcome. An
  `unjudged` version stays so if the strike is overturned. Only `dismissed` counts as dismissed.
- A version that isn't all digits gets `usage`, before the post is looked up. After `no_post` or
  `no_case` come `no_version`, `not_waiting`, `own_post`, `own_decision` and `held`, in that order.
- A `REPORT` gets `no_version` after `bad_id`, `bad_name`, `bad_text` and `no_post`. So does one
  whose version is too large to read.
- Once memory is nearly full, new posts, edits, reports and appeals are refused. A small reserve
  lets the moderators go on with the cases that are waiting.
- If there's no memory for the reply to `TAKE`, a preview or any other command that only reads, it
  gets `busy`, and the connection stays open. Such a `TAKE` has still moved the moderator's hold.
- A public address gets 30 wrong tries at a token under 16 bytes, and then one every 2 seconds.
- A connection is closed after a failed sign-in, a line that's too long or an idle hour. The forum's
  is also closed after a line that isn't a command, even a blank one, isn't UTF-8 or has bad
  quoting. Any other mistake, including one in the forum's `CASE`, is only refused.
- A JSON string is invalid if it has half a surrogate pair, and strings need a space between them.
- A text is saved exactly as it's decoded, with any spaces and line breaks at its ends.
