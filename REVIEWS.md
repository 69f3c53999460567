# Reviews

## 2027-01-08, of aa7ed3e

One small bug, which needs full memory. No wrong ruling, penalty or reporter's record was found.

### Bug: with memory full, replies far under a megabyte drop the moderator's connection
- **Input:** start with `STET_MEMORY=128M`. The forum sends `POST 1 1 "mal" "…"`, whose text is `\n`
  32,768 times, and `POST 2 2 "mal" "x"`. Different members then report post 2 with reasons of 8,192
  bytes, until one is refused (after about 11,300). Ann types `CONTEXT 1`.
- **Right answer:** the 295 KB reply that she got before memory filled. README.md only warns of
  "a reply of a megabyte or more", and this post is half the allowed size.
- **What happened:** her connection closed with no reply, on each of three tries. At `64M`, so did
  the 147 KB reply for 16,384 line breaks, and the 459 KB one for seven posts of 65,536 `x`s.
  Nothing was lost, and the largest replies work at the limits that README.md gives for them.

### For the owner to decide
Each of these was seen. None breaks a written rule, but each could hurt someone.
1. **A small strike buries a worse version.** Ann takes "Cats" and previews `off_topic`. Mal edits
   it to "I know where you live", Zoe reports that, and Ann's `CONFIRM` doesn't mention it. Mal then
   wins his appeal. He has no strike, and nobody can ever take the threat.
2. **A report can be dismissed unread.** A friend of Mal's reports "12 Elm Road" as "Dull", and Ann
   previews a dismissal. Kim's "That is my home address" arrives just before her `CONFIRM`. It's
   never queued, and `REPORTER kim` counts it as dismissed. NOTES.md says the same of a later one.
3. **A quick edit escapes, and now counts against the reporter.** Mal changes "You idiot" to
   "Thanks" before Lou's report arrives. Only "Thanks" can be judged, and its dismissal goes on
   Lou's record.
4. **So does an edit that's too long.** "Buy pills" padded past 64 KiB gets `bad_text`, and the next
   report is filed under the harmless text before it. The moderator isn't told of the edit.
5. **An appeal can have nobody to hear it.** With two moderators, Ann strikes Bo's post and he
   appeals. It gets `OK appealed`, is in neither's queue, and waits until there's a third moderator.
6. **The moderators' reserve can run out.** When 98,000 short cases had filled `64M`, Ann judged
   36,390, and then `TAKE` got `not_saved`. She could go on after a restart.
7. **A name can imitate an outcome.** A struck post by `zed, dismissed: Dull` is listed as
   `post 6 by zed, dismissed: Dull, struck: …`. The counts are right.
8. **A data file that's cut short after a crash opens.** With half of `state.1` gone after a kill,
   20 of 50 confirmed strikes were missing, and the log only spoke of 468 torn bytes. After a clean
   stop, the server refuses to start on such a file.

### What was tried
- 160,000 random commands on four moderators' connections and the forum's, with 157 kills. The
  replies matched a model that was written for this review, apart from times, which it left out.
- Five connections ruling at once through five kills, strangers, half a line and pipelined lines.
- Every Unicode character in a post, odd names, extreme numbers, and the largest texts and replies
  with memory free and full, from 64 MB to 1 GB.
- 250,000 reports, 50,000 versions of a post and 5,000 strikes for a member. Each timed reply took
  under 0.1 s.
- The last second of a suspension, and an overturn after the strikes had expired.
- 3,000 posts saved by the build from before edits, with 20 kills as the new build started on them.
- A data file that's damaged, missing or replaced in use, and a second server on a linked folder.

### What's called proved
README.md said that a preview is of the version that `TAKE` showed. In a scratch copy, `CONTEXT` and
a refused `TAKE` were made to switch the connection's version, and every claim and all 125 tests
still passed. Today's code does neither, but nothing holds it to that, and README.md now says so.
