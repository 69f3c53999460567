# Reviews

## 2027-01-08, of aa7ed3e

One small bug, which needs full memory. No wrong ruling, penalty or reporter's record was found.

### Bug: with memory full, replies far under a megabyte drop the moderator's connection
- **Input:** start with `STET_MEMORY=128M`. The forum sends `POST 1 1 "mal" "…"`, whose text is `\n`
  32,768 times, and `POST 2 2 "mal" "x"`. Different members then report post 2 with reasons of 8,192
  bytes, until one is refused (after about 11,300). Ann types `CONTEXT 1`.
- **Right answer:** the 295 KB reply that she got before memory filled. README.md only warns of
  "a reply of a megabyte or more", and this post is half the allowed size.
- **What happened:** her connection closed with no reply, on each of three tries. At `64M`, so did
  the 147 KB reply for 16,384 line breaks, and the 459 KB one for seven posts of 65,536 `x`s.
  Nothing was lost, and the largest replies work at the limits that README.md gives for them.

### For the owner to decide
Each of these was seen. None breaks a written rule, but each could hurt someone.
1. **A small strike buries a worse version.** Ann takes "Cats" and previews `off_topic`. Mal edits
   it to "I know where you live", Zoe reports that, and Ann's `CONFIRM` doesn't mention it. Mal then
   wins his appeal. He has no strike, and nobody can ever take the threat.
2. **A report can be dismissed unread.** A friend of Mal's reports "12 Elm Road" as "Dull", and Ann
   previews a dismissal. Kim's "That is my home address" arrives just before her `CONFIRM`. It's
   never queued, and `REPORTER kim` counts it as dismissed. NOTES.md says the same of a later one.
3. **A quick edit escapes, and now counts against the reporter.** Mal changes "You idiot" to
   "Thanks" before Lou's report arrives. Only "Thanks" can be judged, and its dismissal goes on
   Lou's record.
4. **So does an edit that's too long.** "Buy pills" padded past 64 KiB gets `bad_text`, and the next
   report is filed under the harmless text before it. The moderator isn't told of the edit.
5. **An appeal can have nobody to hear it.** With two moderators, Ann strikes Bo's post and he
   appeals. It gets `OK appealed`, is in neither's queue, and waits until there's a third moderator.
6. **The moderators' reserve can run out.** When 98,000 short cases had filled `64M`, Ann judged
   36,390, and then `TAKE` got `not_saved`. She could go on after a restart.
7. **A name can imitate an outcome.** A struck post by `zed, dismissed: Dull` is listed as
   `post 6 by zed, dismissed: Dull, struck: …`. The counts are right.
8. **A data file that's cut short after a crash opens.** With half of `state.1` gone after a kill,
   20 of 50 confirmed strikes were missing, and the log only spoke of 468 torn bytes. After a clean
   stop, the server refuses to start on such a file.

### What was tried
- 160,000 random commands on four moderators' connections and the forum's, with 157 kills. The
  replies matched a model that was written for this review, apart from times, which it left out.
- Five connections ruling at once through five kills, strangers, half a line and pipelined lines.
- Every Unicode character in a post, odd names, extreme numbers, and the largest texts and replies
  with memory free and full, from 64 MB to 1 GB.
- 250,000 reports, 50,000 versions of a post and 5,000 strikes for a member. Each timed reply took
  under 0.1 s.
- The last second of a suspension, and an overturn after the strikes had expired.
- 3,000 posts saved by the build from before edits, with 20 kills as the new build started on them.
- A data file that's damaged, missing or replaced in use, and a second server on a linked folder.

### What's called proved
README.md said that a preview is of the version that `TAKE` showed. In a scratch copy, `CONTEXT` and
a refused `TAKE` were made to switch the connection's version, and every claim and all 125 tests
still passed. Today's code does neither, but nothing holds it to that, and README.md now says so.

## 2027-01-08, second review, of 651ba85

No new bug. This one looked at what the first left out: times, the forum's side of a full server,
crowded connections, the log's rewrites and changes to the moderators. It didn't check README.md's
account of the proofs again.

The first review's bug also reaches the forum. With `64M` full, its connection was reset by a
`STANDING` of 3,000 strikes, and by a `POST` of `\u0001` 65,536 times, which should get `not_saved`.
Both were answered with `128M` full.

### For the owner to decide
Each of these was seen, and none breaks a written rule. The numbers go on from the first review's.

9. **After a refused edit, a report can be lost with `OK reported`.** Dee's report of "Hello" was
   dismissed. With `128M` full, `EDIT 1 "I know where you live"` gets `not_saved`, but
   `REPORT 1 "dee" "A threat"` gets `OK reported`. Once there's room and the edit is sent again, the
   case is still dismissed, and her new report is nowhere. When the disk refuses a long edit, even a
   first report is accepted, and filed under "Hello". A forum avoids both if it holds the report
   back until the edit is saved, but README.md only tells it to do that after `unsure`.
10. **A post that's too long can't be reported at all.** A threat padded with spaces past 64 KiB
    gets `bad_text`, so its report gets `no_post`. No post can be saved, either, for a member whose
    name has a no-break or Japanese space, a right-to-left mark or 43 Chinese characters. README.md
    gives the limits, but doesn't say that the forum has to hold its members to them.
11. **A suspended moderator can still rule.** Ann suspends Bo for 7 days. Bo reports two of her
    posts and confirms `harassment` on both, which suspends her for 365 days.
12. **Respelling a moderator's name lifts the bars on them.** Restart with `Ann` for `ann` in
    `MODERATORS`, and she can uphold her own decision. As `Cy`, `cy` can read who reported his post,
    and dismiss it. NOTES.md says that a renamed moderator is a new person, but a slip in a capital
    letter is enough, and the log says nothing.
13. **A mistyped `DATA` clears everyone.** The server starts empty, with a warning in its log, and
    tells the forum that a suspended member has no points. `DATA_THERE=1` makes it refuse to start,
    but README.md doesn't mention that setting.
14. **Twenty-one harmless versions hide the worst.** A friend reports 30 of Mal's edits, and Zoe
    reports the 31st, a threat. `TAKE` lists 2 to 21 as waiting, as its ticket asked, with no sign
    of more. A small strike then buries the threat, as in point 1.
15. **The forum's connections can shut the moderators out.** There's room for 64 in all at `128M`,
    and 512 at `1G`. With that many idle forum connections, Ann's sign-in gets `busy`.
16. **A slow clock cancels a penalty.** A 7-day suspension confirmed while the clock was years
    behind was over, and its strike expired, once it was put right. README.md says that saved times
    stand, but only gives the effect of a fast clock.

### What was tried
- 9,000 commands through the whole server on a simulated clock, against a new model that has times.
  They had 763 strikes, 354 overturns, 182 takeovers and 46 stale previews, and the clock was often
  put within a second of the end of a strike, a suspension or a hold. Nothing differed.
- 67 kills and shutdowns while four moderators ruled, 13 of them during a rewrite of the log. No
  confirmed strike or overturn was lost, of about 9,000.
- Each of the forum's changes repeated during a slow save and after a failed sync, and then a power
  failure. A real file that couldn't grow, and then could.
- Restarts with memory full of posts, edits or reports, and with a limit below the data's size.
- 600 silent or half-spoken strangers, ten moderators who stopped reading, a line sent a byte at a
  time, a half-closed connection, a bad line among 6,000 pipelined ones, and the idle hour.
- One moderator on two connections, and odd values of `MODERATORS`.
- Data from the first finished build (8ac333b), which gave the same 808 replies. That build then
  refused the data without harming it. 416,000 of its cases also opened at a full `64M`, though
  `TAKE` was refused, as README.md warns.
- 10,000 strikes for one member. `STANDING` took 0.15 s, and an overturn's confirmation 0.3 s.
