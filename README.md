# Forum moderation and appeals

This is a TCP console where moderators judge reported posts, preview the penalty and confirm it.
Another moderator can overturn the decision on appeal, and the server then shows which of the
member's later penalties shrink or disappear. The forum's software connects too. It sends posts,
edits, reports and appeals, and asks who is suspended. NOTES.md has the finer rules, and AGENTS.md
is a guide to the code.

## Running it

    stet build
    export MODERATORS=ann:ann-0123456789abcdef,bo:bo-0123456789abcdef
    export FORUM_TOKEN=forum-0123456789abcdef
    tmp/main --listen 127.0.0.1:9000

Data is saved in the folder that `DATA` names, or else in `data`. All of it is also kept in memory,
and no post, version or case is ever removed.

Open a new connection for each part below, as with `nc 127.0.0.1 9000`, and type what follows each
`»`. Only the times will differ. First the forum reports two posts.

    » LOGIN forum-0123456789abcdef
    OK signed in as the forum
    » POST 1 7 "mal" "Buy my plugin"
    OK saved
    » POST 2 8 "mal" "You idiot"
    OK saved
    » REPORT 1 "dee" "An advert"
    OK reported
    » REPORT 2 "dee" "Rude"
    OK reported

Ann judges them.

    » LOGIN ann-0123456789abcdef
    OK signed in as ann; HELP lists the commands
    » TAKE
      thread 7
      > 1 mal: Buy my plugin
      1 report
        dee: An advert
    OK you have post 1; RULE name, DISMISS or RELEASE
    » RULE spam
      strike against mal for post 1: spam
      2 points + 0 unexpired: warning
    OK preview; CONFIRM applies it
    » CONFIRM
      strike against mal for post 1: spam
      2 points + 0 unexpired: warning
    OK confirmed
    » TAKE
      thread 8
      > 2 mal: You idiot
      1 report
        dee: Rude
    OK you have post 2; RULE name, DISMISS or RELEASE
    » RULE rudeness
      strike against mal for post 2: rudeness
      1 point + 2 unexpired: 1-day suspension
    OK preview; CONFIRM applies it
    » CONFIRM
      strike against mal for post 2: rudeness
      1 point + 2 unexpired: 1-day suspension
    OK confirmed

The forum passes on Mal's appeal.

    » LOGIN forum-0123456789abcdef
    OK signed in as the forum
    » APPEAL 1 "mal" "Dee asked"
    OK appealed

Bo hears it, since Ann can't.

    » LOGIN bo-0123456789abcdef
    OK signed in as bo; HELP lists the commands
    » MODE appeals
    OK mode appeals
    » TAKE
      thread 7
      > 1 mal: Buy my plugin
      1 report
        dee: An advert
      judged by ann at 2027-01-07T20:33:19Z, spam, warning
      appealed at 2027-01-07T20:35:02Z
        mal: Dee asked
    OK you have post 1; OVERTURN, UPHOLD or RELEASE
    » OVERTURN
      strike against mal for post 1 is removed
      post 2: 1-day suspension disappears, leaving a warning
      before: points=3 suspended_until=2027-01-08T20:33:48Z
      after:  points=1 suspended_until=none
    OK preview; CONFIRM applies it

His `CONFIRM` then lifts the suspension.

## The commands

A command is one line of UTF-8, and the first is `LOGIN token`. A reply is any number of indented
lines, and then `OK …` or `ERR name message`. src/refusal.stet lists the names.

| Who | Command | What it does |
|-|-|-|
| Moderator | `MODE reports`, `MODE appeals` | Chooses a queue, which at first is reports |
| | `QUEUE` | Lists the cases that you can take |
| | `TAKE [post [version]]` | Takes a case, by default the oldest, at its lowest waiting version |
| | `RELEASE` | Puts it back |
| | `RULE name`, `DISMISS` | Previews a verdict on a report |
| | `OVERTURN`, `UPHOLD` | Previews a verdict on an appeal |
| | `CONFIRM` | Applies what the command just before it previewed |
| | `CONTEXT post [version]` | Shows a post, and three on each side of it in its thread |
| | `REPORTS post [page]` | Lists the reports of someone else's post, 20 to a page |
| | `REPORTER member [page]` | Lists a member's reports and their outcomes, 20 to a page |
| | `RULES`, `HELP`, `QUIT` | |
| Forum | `POST post thread "author" "text"` | Saves a post. Send reported ones, and those around them |
| | `EDIT post "text"` | Saves the post's next version, and replies `OK version N` |
| | `REPORT post [version] "reporter" "reason"` | Reports that version, by default the latest |
| | `APPEAL post "member" "reason"` | Appeals against the member's strike |
| Both | `CASE post` | Ends with `OK` and reported, dismissed, struck, appealed, upheld or overturned |
| | `STANDING "member"` | Lists the strikes, and ends with `OK points=N suspended_until=TIME`, or `=none` |

Posts and threads are numbers, and what's in quotes is a JSON string. Once decoded, a post's text
may take 64 KiB, a reason 8 KiB, and a name 128 bytes, with single spaces between its words.

## Penalties

A strike's points are added to those of the member's unexpired strikes, and the total decides the
penalty. Both tables are in src/policy.stet.

| Rule | off_topic | rudeness | spam | piracy | privacy | harassment |
|-|-|-|-|-|-|-|
| Points | 1 | 1 | 2 | 3 | 4 | 6 |
| Days until it expires | 30 | 90 | 90 | 180 | 365 | 365 |

| Total | 1–2 | 3 | 4–5 | 6–7 | 8–11 | 12 or more |
|-|-|-|-|-|-|-|
| Penalty | warning | 1 day | 3 days | 7 days | 30 days | 365 days |

## Warnings for the operator

**Moderators**
- Make each token from 16 random bytes. Connections aren't encrypted, so tunnel between machines.
- Give each moderator their exact name on the forum. Respelling it, even by a capital, lifts the
  bars that keep them from their own posts and decisions.
- A suspended moderator can rule until you take them out of `MODERATORS`.
- A moderator's own appeal needs a third moderator.

**Data and the clock**
- Once there's data, set `DATA_THERE=1`, which stops a mistyped `DATA` from starting an empty
  server.
- A data file that's cut short after a crash still opens, so keep backups.
- Back up before you upgrade, since an older build may not open the data afterwards. Data from
  before edits can take a sixth more memory.
- Saved times stand after a clock is put right. A penalty confirmed while it was slow ends early,
  and a penalty or a hold that began while it was fast lasts longer.
- A changed table of totals re-scores past strikes, so it can bring back suspensions that had ended.

**Memory**
- Set `STET_MEMORY` to `128M` or more. The log warns when half of it is used.
- Once it's full, nobody can report or appeal until you raise it. At `128M`, moderators can make
  about 30,000 more rulings, and then they get `not_saved` too.
- With memory full, a reply that doesn't fit gets `ERR busy`, so raise the limit if that keeps
  happening. At `128M`, the longest texts fit, as do 7,000 judged versions or 4,000 strikes.
- Clients that stop reading can use up that room. Then, or at a full `64M`, the forum's longest
  lines can close its connection.
- A `TAKE` that gets `busy` may still hold the post, but it chooses no version. So after `TAKE 20 1`
  and a `busy` `TAKE 20 2`, a verdict is accepted, on version 1.
- `REPORTER` reads every saved report while other commands wait, for 40 to 300 ms a million.

## Warnings for the forum's programmer

- Enforce suspensions yourself, by asking for `STANDING`.
- Use a real JSON encoder, or a member can close your quotes and write commands. A line with bad
  quoting saves nothing, gets `ERR usage` and closes the connection.
- Lock a post once it has been struck, even if that's overturned. No moderator is asked about its
  later edits and reports.
- Send a post's edits in order, and repeat a line that got `unsure` before you send the next.
- In each `REPORT`, name the version that the member read, or a quick edit will escape it. That's 1
  for the first `POST`, or else the number that `EDIT` replied with, so don't count edits yourself.
- Hold a report back until its `POST` or `EDIT` gets `OK`. A refused text can't be reported, so keep
  members within the limits on names and texts.
- Limit floods of reports and edits, which have no quota here. About 11,000 of the longest reports
  fill `128M`, and the longest edit takes as much as eight of them.
- Close idle connections, which can shut moderators out. There's room for 64 in all at `128M`.

## What's proved

`stet prove --thorough` proves these.

- **Strikes.** A post has one strike if a version broke a rule and that wasn't overturned, and
  otherwise none. Its points, expiry and penalty follow the tables, and expired strikes don't count.
- **Appeals.** Nobody hears an appeal against their own decision, or rules on their own post. After
  an overturn, every member has the strikes and standing that they'd have had if that post had never
  been reported, given the same other verdicts at the same times. No penalty gets harsher.
- **The record.** No saved post, edit, report, decision, appeal or hearing is changed or removed. An
  edit with a new text becomes the next version, and changes nothing else.
- **Callers.** Only the forum's connections add posts, edits, reports and appeals, and only a
  moderator's take, release or rule on a case.
- **Reports.** A report is filed under the version that it names, or is refused. That version waits
  until it's judged or the post is struck, and only a waiting version is judged. Just one of a
  post's waiting versions is marked for the queue, and none has waited longer.
- **Reading reports.** A moderator's commands never fetch the list of reports of their own post, and
  any other moderator can open each page of it. `REPORTER` lists only reports that the member made,
  with their true outcomes and exact counts, leaving out the moderator's own posts. It saves
  nothing.
- **Previews.** A preview saves nothing, and is of the version that the connection's last successful
  `TAKE` took. Only `CONFIRM` makes a ruling. It does just what the command before it previewed, in
  that moderator's name, and only says so once the store has saved it.
- **New reports.** A strike or a dismissal is refused if its post has gained reports since that
  `TAKE`. Once `CONFIRM` has answered `new_reports`, they refuse no other until the next successful
  `TAKE`. Neither an edit nor a report makes a preview stale.
- **Valid requests.** But for that one refusal, the rules accept each valid edit, report, appeal,
  `TAKE`, preview and confirmation.

The proofs assume that the library's store works as it says, and that this program saved the data.
They don't rule out a panic, or a refusal because the disk failed or memory is full. They begin at a
parsed command and a signed-in name, and end at the values that a reply is written from.

The proof about an overturn covers the commands in src/state/replay_proofs.stet, and supposes that
the moderators would have taken the same other cases. The one about the queue leaves out older
builds' data in which the clock was set back between two versions' reports.

## What's only tested

`stet test --thorough --scripts` runs the tests, and only they cover the rest.

- They check signing in, parsing and the wording of replies, that each command passes its request
  and the time to the proved rules, and that `new_reports` reaches the moderator, who keeps the
  post.
- They check that a member's words are saved whole, and are never run as a command or read as the
  end of a reply. They also check that no reply reveals a token, or tells a moderator who reported
  their post or why.
- They check what the queues, threads, cases and pages list and count, and in what order. They also
  check that `TAKE` finds the oldest case and shows its text, and which repeated posts are accepted.
- They check that confirmed rulings survive crashes and bad disks, that moderators can work at the
  same time, and that the server agrees with a plain model.
- test/run.stet runs the built program with the largest inputs, older builds' data and full memory.
  The figures for memory were measured, and depend on the runtime, so run it after upgrading Stet.
