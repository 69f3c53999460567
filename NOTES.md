# Notes

## Open questions
None.

## Rules that must always hold
1. However many people report my post, it earns me at most one strike.
2. Nobody hears an appeal against their own decision, and nobody rules on their own post.
3. After I win an appeal, my standing is exactly what it would have been without that strike.
4. Winning an appeal never makes any of my penalties harsher.
5. A strike that has expired never counts toward a new penalty.
6. What I confirm is what I was shown in the preview, and a preview alone changes nothing.
7. A decision that the server has confirmed is never lost, rewritten or half applied.
8. Whatever I write, within the limits, is saved whole under my own name, and is never run as a
   command or read as the end of a reply.
9. If I report a moderator's post, no command shows that moderator my report or that I made it.
10. A moderator can read every report of anyone else's post.

## Other rules
- A suspension starts when it's confirmed. Those that overlap are served together.
- A strike's time runs from its confirmation. A suspension runs its course even if the strikes that
  led to it expire.
- A member may appeal each strike once, at any time, even after it expires. The penalty runs while
  the appeal waits, and the hearing is final.
- A case shows the penalty as it was confirmed. `STANDING` shows it as later appeals have left it.
- A strike that stands earns at least a warning, even if an appeal takes its suspension away.
- An appeal gives no credit for days already served.
- A post is judged once, on the text that the forum first sent, even if that was only as another's
  context. An edit is refused, and a dismissed post isn't judged again.
- A moderator may judge a post that they reported, and hear its appeal if a colleague judged it.
- A member's second report of a post adds nothing. A report of a judged post is only recorded.
- A moderator holds one case at a time, and keeps it through a lost connection, so a bare `TAKE`
  returns to it. A colleague may take it over 15 minutes after it was last taken.
- `CONFIRM` is refused as stale if the preview would now come out differently. After any refusal,
  even `not_saved`, it needs a new preview.
- Names are compared exactly, so a renamed member or moderator is a new person. A name that the
  server hasn't seen has a clean record.
- A thread is shown in the order of its posts' numbers. A queue shows its oldest 20 cases, and a
  case its first 20 reports. Reports are in the order of their reporters' names.
- A report that arrives while a moderator turns the pages takes its place by name, which may be on
  a page that they've read. A page that isn't a number is one that doesn't exist.
- Once memory is nearly full, new posts, reports and appeals are refused. A small reserve lets the
  moderators go on with the cases that are waiting.
- A public address gets 30 wrong tries at a token under 16 bytes, and then one every 2 seconds.
- A connection is closed after a failed sign-in, a line that's too long or an idle hour. The forum's
  is also closed after a line that isn't a command, even a blank one, isn't UTF-8 or has bad
  quoting. Any other mistake, including one in the forum's `CASE`, is only refused.
- A JSON string is invalid if it has half a surrogate pair, and strings need a space between them.
- A text is saved exactly as it's decoded, with any spaces and line breaks at its ends.
