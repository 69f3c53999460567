# Notes

## Rules that must always hold
1. However often my post is edited and reported, it earns me at most one strike, and no version is
   judged twice.
2. Nobody hears an appeal against their own decision, and nobody rules on their own post.
3. After I win an appeal, my standing is exactly what it would have been without that strike, and
   none of my penalties is harsher.
4. A strike that has expired never counts toward a new penalty.
5. What I confirm is what I was shown in the preview, and a preview alone changes nothing.
6. A decision that the server has confirmed is never lost, rewritten or half applied.
7. Whatever I write, within the limits, is saved whole under my own name, and is never run as a
   command or read as the end of a reply.
8. A moderator can read every report of anyone else's post, but no command shows them a report of
   their own post, or who made it.
9. My report is filed under the very version that it names, or is refused. Unless the post has been
   struck, that version waits until a moderator has judged it.
10. No edit changes or hides the text that I reported. A ruling on a report or an appeal is always
    on the very text that the moderator's last successful `TAKE` showed on that connection.
11. Before my verdict on a report is saved, I'm told if more came since I took the post, yet no
    flood of reports or edits can stop me ruling.
12. Each line of my record as a reporter gives a report that I really made, and what became of the
    very version that I reported. Looking it up changes no case, hold or standing.

## Other rules

### Penalties and appeals
- A strike's time and its suspension both run from its confirmation. Suspensions that overlap are
  served together, and each runs its course even if the strikes that led to it expire.
- A member may appeal each strike once, at any time, even after it expires. The penalty runs while
  the appeal waits, and the hearing is final.
- An appeal is of the version that was struck. A moderator who only dismissed another may hear it.
- A moderator may judge a post that they reported, and hear its appeal if a colleague judged it.
- An appeal gives no credit for days already served, and leaves each other strike at least a
  warning.
- A case shows the penalty as it was confirmed. `STANDING` shows it as later appeals have left it.

### Posts and reports
- A post's version 1 is the text that the forum first sent, even as another's context, or before the
  server took edits. Repeating the latest text adds no version, but going back to an older one does.
- A repeated `POST` may carry any version's text, with the same thread and author. Anything else
  gets `post_differs`, even if a build from before quoting saved only part of the text or the name.
- A member's second report of a version adds nothing. A report of a judged version is only recorded.
- Only a reported version can be judged. A dismissal clears one version, so a report of another,
  earlier or later, reopens the case. `CASE` ends `OK reported` while any version waits.

### Holds and verdicts
- A moderator holds one case at a time, and keeps it through a lost connection, so a bare `TAKE`
  returns to it. A colleague may take it over 15 minutes after it was last taken.
- A hold is on the whole post. Any confirmation ends it, and even a `TAKE` that gets `busy` moves
  it.
- If the version that was taken has stopped waiting, a preview or `CONFIRM` gets `not_waiting`.
- `CONFIRM` is refused as stale if the preview would now come out differently. After any refusal,
  even `not_saved`, it needs a new preview.
- A new report of any version brings `new_reports`, even of one that's been judged, and even if it's
  been read with another command. `stale` and the refusals before it come first, and don't use up
  the one warning. A ruling on an appeal never gets it.

### What replies list
- A thread is in the order of its posts' numbers. Each is at its latest version, except for the
  version that was taken or asked for. Once a post has a second version, its text, reports and
  decisions say which is meant.
- A queue shows its oldest 20 posts, each once. For reports, a post's time and place are those of
  its longest-waiting version, going by the saved times, and its count is that of its lowest waiting
  version. For appeals, the count is of the struck version's reports.
- `CASE` lists a post's first 20 reports and counts the rest, and `TAKE` does so for its own
  version. A moderator who wrote the post is given only their number.
- `TAKE` names the lowest 20 of the other waiting versions, and counts the rest.
- Decisions are in the order that they were confirmed, whatever the clock said.
- Reports are in the order of their versions, and then of their reporters' names. So one that
  arrives while a moderator turns the pages may be on a page that they've read.
- `REPORTS` and `REPORTER` need no `TAKE`, and work in either mode.
- `REPORTER` goes by post and then by version, and each page begins with the counts for the whole
  list. It answers as if the posts of the moderator who asks had never been reported, even by them.
- Its outcomes are `waiting`, `dismissed`, `overturned`, `struck` (also if appealed or upheld) and
  `unjudged`, for an undecided version of a post that was ever struck. A report that came after its
  version was judged has that version's outcome. Only `dismissed` counts as dismissed.

### Names and texts
- Names are compared exactly, so a renamed member or moderator is a new person. A name that the
  server hasn't seen has a clean record.
- A moderator may leave the quotes off a name of one word, unless it begins with a quote.
- A text is saved exactly as it's decoded, with any spaces and line breaks at its ends. A post's
  text may be `""`.
- After each LF or CRLF in a member's text, a reply goes on in a line that begins with six spaces,
  `|` and a space. Other unprintable characters are escaped, as in `\u{1b}`.

### Refusals and connections
- A version that isn't all digits gets `usage`, before the post is looked up. After `no_post` or
  `no_case` come `no_version`, `not_waiting`, `own_post`, `own_decision` and `held`, in that order.
- A `REPORT` of a version that the post doesn't have, or that's too large to read, gets
  `no_version`. That comes after `bad_id`, `bad_name`, `bad_text` and `no_post`.
- A page that isn't a number is one that doesn't exist.
- Once memory is nearly full, new posts, edits, reports and appeals get `not_saved`. A `TAKE`, a
  preview or a lookup that gets `busy` leaves the connection open.
- A public address gets 30 wrong tries at a token under 16 bytes, and then one every 2 seconds.
- A connection is closed after a failed sign-in, a line that's too long or an idle hour. The forum's
  is also closed after a line that isn't a command, even a blank one, isn't UTF-8 or has bad
  quoting. Any other mistake, including one in the forum's `CASE`, is only refused.
- Quoting is bad if a string is missing, bare, unclosed or invalid, as half a surrogate pair is. So
  it is if two strings have no space between them, more follows the last, or a report's version
  isn't all digits.
