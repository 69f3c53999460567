# Forum moderation and appeals

A TCP console where moderators judge reported posts, preview the penalty and confirm it. Another
moderator can overturn the decision on appeal, and the server replays the member's history to show
which later penalties shrink or disappear. The forum's software connects too. It sends posts,
edits, reports and appeals, and asks who is suspended.

## Running it

    stet build
    export MODERATORS=ann:ann-0123456789abcdef,bo:bo-0123456789abcdef
    export FORUM_TOKEN=forum-0123456789abcdef
    tmp/main --listen 127.0.0.1:9000

Connect with any line-based TCP client, such as netcat. Give each moderator their exact name on the
forum, and in real use make each token from 16 random bytes. Connections aren't encrypted, so use a
tunnel between machines. Data is saved in the folder that `DATA` names, or else in `data`. All of
it is also kept in memory, and no post, version or case is ever removed. `STET_MEMORY=2G` sets a
limit, and the log warns when half of it is used.

The forum reports two posts (`»` marks what's sent):

    » LOGIN forum-0123456789abcdef
    OK signed in as the forum
    » POST 1 7 "mal" "Buy my plugin"
    OK saved
    » POST 2 7 "mal" "Read the manual, idiot"
    OK saved
    » REPORT 1 "dee" "An advert"
    OK reported
    » REPORT 2 "dee" "Rude"
    OK reported

Ann judges them (`…` marks lines left out here):

    » LOGIN ann-0123456789abcdef
    OK signed in as ann; HELP lists the commands
    » TAKE
      thread 7
      > 1 mal: Buy my plugin
        2 mal: Read the manual, idiot
      1 report
        dee: An advert
    OK you have post 1; RULE name, DISMISS or RELEASE
    » RULE spam
      strike against mal for post 1: spam
      2 points + 0 unexpired: warning
    OK preview; CONFIRM applies it
    » CONFIRM
    …
    » TAKE
    …
    » RULE rudeness
    …
    » CONFIRM
      strike against mal for post 2: rudeness
      1 point + 2 unexpired: 1-day suspension
    OK confirmed

The forum passes on Mal's appeal:

    » LOGIN forum-0123456789abcdef
    …
    » APPEAL 1 "mal" "I was asked for a link"
    OK appealed

Bo hears it, since Ann can't:

    » LOGIN bo-0123456789abcdef
    …
    » MODE appeals
    OK mode appeals
    » TAKE
    …
    » OVERTURN
      strike against mal for post 1 is removed
      post 2: 1-day suspension disappears, leaving a warning
      before: points=3 suspended_until=2027-01-08T20:33:19Z
      after:  points=1 suspended_until=none
    OK preview; CONFIRM applies it
    » CONFIRM
    …

### Warnings for the operator
- **The forum has to use a real JSON encoder.** If it only puts quotes around a member's text, that
  member can close them and write commands, which the server can't tell from the forum's own.
- **Lock a post on the forum once it has been struck,** even if the strike is overturned. Its later
  edits and reports are only recorded, so no moderator is asked about them, whatever they say.
- **Send a post's edits in the order that they were made,** and repeat a line that got `unsure`
  before sending the next.
- **In each `REPORT`, name the version that the member read.** That's 1 for the text of the first
  `POST`, or else the number that `EDIT` replied with. Don't count edits yourself, since one that's
  repeated or refused takes no number. A report that names no version is filed under the latest, so
  a quick edit would escape it.
- **Hold a report back until its text is saved,** which is when its `POST` or `EDIT` gets `OK`. A
  text that's refused can't be reported, so keep members within the limits on names and texts.
- **Reports and edits have no quota, so the forum has to limit floods.** About 11,000 of the longest
  reports fill 128 MB, and the longest edit takes as much as eight of them. Then nobody can report
  or appeal until the server is given more memory. The moderators' reserve lasts for about 30,000
  more rulings at that size, and then they get `not_saved` too.
- **Set `STET_MEMORY` to `128M` or more.** Then, even with memory full, `TAKE`, a preview and every
  other command that only reads get their whole reply or else just `ERR busy`, and the connection
  stays open. A `TAKE` that gets `busy` may still hold the post, but has to be repeated before a
  verdict on it. At `64M`, a reply over about 3 MB gets `busy`, and the forum's longest lines can
  close its connection.
- **With memory full, about an eighth of the limit is left for replies.** At `128M`, that fits the
  longest texts and reports, which make a `TAKE` of 5.6 MB. A reply needs at least twice its size to
  build, and its size until it's been read. So clients that stop reading can make others get `busy`,
  and then the forum's longest lines can close its connection. `CASE` and `TAKE` also have a line
  for each judged version, and `STANDING` one for each strike, however many there are. At least
  7,000 versions or 4,000 strikes fit at `128M`. If a reply keeps getting `busy`, raise the limit.
- **`REPORTER` goes through every saved report while other commands wait.** That takes about 40 ms
  for a million, and 0.3 s if they're all that member's.
- **Saved times stand after a clock is put right.** If it was fast, a suspension or a hold that
  began meanwhile lasts that much longer.
- **A changed table of totals re-scores past strikes.** They keep their points and expiry dates, but
  a harsher table can bring back suspensions that had ended.
- **Data from before quoting opens as it was saved.** If the forum sends such a post again with its
  line breaks or its author's whole name put back, it gets `post_differs`. An older build can't open
  the data once a name with a space has been saved.
- **Data from before edits opens with everything as version 1.** Take a backup first, since an older
  build can't open it afterwards. Data with many small cases takes about a sixth more memory, so
  raise a limit that's nearly reached, or even the moderators' changes may be refused.

## The protocol

A command is one line of UTF-8, and the first is `LOGIN token`. A reply is any number of indented
lines, and then `OK …` or `ERR name message`. src/refusal.stet lists the names. After each LF or
CRLF in a member's text, the reply goes on in a line that begins with six spaces, `|` and a space.
Other unprintable characters are escaped, as in `\u{1b}`.

| Who | Command | What it does |
|-|-|-|
| Moderator | `MODE reports`, `MODE appeals` | Chooses a queue. A connection starts on reports |
| | `QUEUE` | Lists the cases that you can take |
| | `TAKE [post]`, `RELEASE` | Takes a case, by default the oldest, or puts it back |
| | `TAKE post version` | Takes that waiting version. Any other `TAKE` takes the lowest |
| | `RULE name`, `DISMISS` | Previews a verdict on a report |
| | `OVERTURN`, `UPHOLD` | Previews a verdict on an appeal |
| | `CONFIRM` | Applies what the command just before it previewed |
| | `CONTEXT post [version]` | Shows a post, by default at its latest version, and three on each side of it in its thread |
| | `REPORTS post [page]` | Lists all the reports of someone else's post, 20 to a page. It needs no `TAKE` |
| | `REPORTER member [page]` | Lists a member's reports and their outcomes, 20 to a page, except those of your own posts. It needs no `TAKE` |
| | `RULES`, `HELP`, `QUIT` | |
| Forum | `POST post thread "author" "text"` | Saves a post. Send reported ones, and those around them |
| | `EDIT post "text"` | Saves the post's next version, unless the latest has that text. Replies `OK version N` |
| | `REPORT post [version] "reporter" "reason"` | Reports that version, by default the latest. One that the post doesn't have gets `no_version` |
| | `APPEAL post "member" "reason"` | Appeals against the member's strike |
| Both | `CASE post` | Ends with `OK` and reported, dismissed, struck, appealed, upheld or overturned |
| | `STANDING "member"` | Lists the strikes, and ends with `OK points=N suspended_until=TIME`, or `=none` |

To a moderator who wrote the post, `CASE` gives the count of its reports, but no names or reasons.

Posts and threads are numbers. A name may take 128 bytes, and have single spaces between its words.
Moderators type `STANDING "John Smith"`, and may leave one word bare unless it begins with a quote.
A post's text may take 64 KiB, and a reason 8 KiB. These limits count decoded bytes.

The forum sends each name, text and reason as a JSON string, and an empty text as `""`. If a string
is missing, bare, unclosed or invalid, or more follows the last, the reply is `ERR usage`, nothing
is saved and the connection closes. The same goes for a report's version that isn't all digits. A
well-formed line with a bad number, name or text is only refused. The forum has to enforce
suspensions, by asking for `STANDING`.

## Edited posts

Each reported version waits until it's dismissed or the post is struck, and `CASE` ends
`OK reported` while any does. A post gets one strike at most, so `TAKE` names the lowest 20 of the
other waiting versions and counts the rest, as in `20, 21 and 4,979 more`. A moderator can then take
the worst. An appeal is of the struck version.

A post's time and place in the queue are those of its longest-waiting version, so no report sends it
back. Its count of reports there, and a `TAKE` that names no version, go by the lowest that waits.

Once a post has a second version, its text, reports and decisions say which is meant. The posts
around it are shown at their latest. `TAKE` lists only its own version's reports, while `CASE` and
`REPORTS` cover them all. Here Bo has dismissed version 1:

    » TAKE 5
      thread 10
      > 5 sam (version 2 of 3): Cats and dogs
      1 report
        dee (version 2): Off topic
      version 1 judged by bo at 2027-01-07T20:33:19Z, no rule was broken
      other versions waiting: 3
    OK you have post 5; RULE name, DISMISS or RELEASE

## Reports that arrive after `TAKE`

If any version of the post has gained a report since the connection's last successful `TAKE`,
confirming a strike or a dismissal gets `ERR new_reports`. Nothing is saved, and the moderator keeps
the post. They can take it again to see what now waits, and `REPORTS` lists every report.

This happens at most once for each `TAKE`, so nobody can stall a ruling. A new preview can then be
confirmed, whatever else arrives. Edits and repeated reports don't count, and a ruling on an appeal
is never refused for this.

## A member's record as a reporter

`REPORTER` takes a name as `STANDING` does, and works in either mode. Each page begins with the
counts for the whole list, which is in the order of posts and then versions:

    » REPORTER zoe
      3 reports, 1 dismissed
      post 4 by eve (version 1), dismissed: Dull
      post 4 by eve (version 2), unjudged: Off topic
      post 4 by eve (version 3), struck: An advert
    OK page 1 of 1

The outcome is the reported version's, as it stands now. It's `waiting`, `dismissed`, `overturned`,
`struck` (also while it's appealed and once it's upheld), or `unjudged` if it has no decision and
another version was struck.

A moderator never learns who reported their own posts. So those reports are left out of their list
and its counts, and a colleague may see a longer record.

## Penalties

A strike's points are added to those of the member's unexpired strikes, and the total decides the
penalty. Both tables are in src/policy.stet.

| Rule | Points | Expires after |
|-|-|-|
| off_topic | 1 | 30 days |
| rudeness | 1 | 90 days |
| spam | 2 | 90 days |
| piracy | 3 | 180 days |
| privacy | 4 | 365 days |
| harassment | 6 | 365 days |

| Total | 1–2 | 3 | 4–5 | 6–7 | 8–11 | 12 or more |
|-|-|-|-|-|-|-|
| Penalty | warning | 1 day | 3 days | 7 days | 30 days | 365 days |

## What's proved

**Of every change that's saved,** including those of commands that are added later:
- A post has one strike if a version broke a rule and that wasn't overturned, and otherwise none. No
  second version is ever found to have broken one.
- No saved post, edit, report, decision, appeal or hearing is changed or removed.
- Only a waiting version is judged, so none is judged twice, or after its post has been struck.
- Each report is of a version whose text is saved. That version waits until it's judged or the post
  is struck.
- Just one of a post's waiting versions is marked for the queue, and none has an earlier time. That
  `QUEUE` and a bare `TAKE` then find it is only tested.
- A new strike has its decision's rule and time, that rule's points and expiry from the table above,
  and the penalty that its case records. It keeps its rule, points, dates and place in the member's
  history until it's overturned.
- The moderator recorded as hearing an appeal is never the one recorded as deciding the case, and
  neither is the post's author.

**Of who may do what:** only a connection that signed in as the forum can use the code that adds a
post, an edit, a report or an appeal, and only a moderator's can take, release or rule on a case.

**Of edits:** an edit's text is saved as the next version, unless the latest already has it. It
changes no report, case, hold or strike. Neither an edit nor a report makes a preview stale. A post
counts as `reported` exactly while a version waits.

**Of reports:**
- A report is filed under the very version that it names, by default the latest, and under no other.
  It's refused if the post has no such version. A member's second report of a version adds nothing.
- A moderator's commands never fetch the list of reports of their own post. That no reporter's name
  or reason reaches them some other way is only tested.
- Any moderator but the author can open every page of `REPORTS`, at 20 reports to a page. Counting
  the reports, and which are on each page, are only tested.

**Of a reporter's record:**
- Each report that `REPORTER` lists is one that this member made, with its reason, its post's author
  and the outcome of the very version that they reported. None is of the moderator's own post.
- Its counts of reports and of dismissed reports are exact, leaving out the moderator's own posts.
- Each page is full until the reports run out. Their order, that none is skipped or listed twice,
  and which pages are refused are only tested.
- It saves nothing, and the connection keeps the case that it had taken.

**Of a preview and its confirmation:**
- A preview is of the post and version that the connection's last successful `TAKE` took. No other
  command switches them, and nor does a refused `TAKE`. That `TAKE` shows that version's text is
  only tested.
- A strike or a dismissal that would otherwise be confirmed is refused exactly if the post has more
  reports than when that `TAKE`'s reply was written. Once `CONFIRM` has been answered `new_reports`,
  reports refuse no other until the next successful `TAKE`. That the refusal reaches the moderator
  under that name, and leaves them the hold, is only tested.
- A preview saves nothing. Only `CONFIRM` makes a ruling, and only the one that the command just
  before it previewed on that connection.
- Every value in that preview is true of what's then done: the rule, the unexpired points and the
  penalty, or for an overturn, the standing before and after and the exact list of penalties that
  change. No other member's strikes change, no other post's case, and no other version's record.
- That version's case records that verdict and penalty, under the name that the connection signed in
  with. The reply that it's confirmed is only made once the ruling has been accepted, and the store
  says that the change is saved.

**Of penalties and appeals:**
- A penalty follows the table of totals, and expired strikes don't count toward it.
- Once a post's strike is overturned, every member has the strikes and standing that they'd have had
  if that post had never been reported, with the same other verdicts given at the same times.
- Overturning a strike never adds points, makes a penalty harsher or makes a suspension end later.

**The rules don't refuse what's valid:** an edit of a saved post, a report of a saved version, a
member's first appeal against their strike, an impartial moderator's `TAKE` of a free post's waiting
version, its holder's preview, or, but for that one `new_reports`, the confirmation of a preview
that would still come out the same. That's proved of the rules in src/state.stet. That the commands
pass each request on to them is only tested.

### Where the proofs stop
- They assume that the library's store works as it says, and that the data was saved by this
  program. They don't rule out a panic, or a refusal because the disk failed or memory is full.
- Builds from before `REPORT` named a version queued a post by its lowest waiting one. That has the
  earliest time, unless the clock was set back between their reports. If it was, the proof about the
  queue doesn't cover that data, and the post may keep its old place until its next ruling.
- They begin at a parsed command and a signed-in name, and end at the values that a reply is written
  from. A person is just their name, so a moderator who posts under another one isn't recognized.
- The comparison with a post that was never reported covers today's commands, which are listed in
  src/replay_proofs.stet. It supposes that the moderators would have taken the same other cases. It
  compares only strikes and standing, since a case keeps the penalty as it was confirmed.

## What's only tested

- Which name a token signs in, the limit on guesses, and that no reply contains a token.
- Parsing, and the wording of replies. Each kind of preview is compared word for word.
- That a member's words are saved whole under their own name, and are never run as a command or read
  as the end of a reply. This is tried with generated names, texts and damaged strings.
- That each command is given the current time, and that the forum's commands, `STANDING`, `CASE` and
  `REPORTS` are passed on to the proved code.
- The order of the queues, a post's context, its lists of reports and decisions, the list and count
  of its other waiting versions, and which repeated posts are accepted.
- That data from before edits opens as version 1, and that `REPORTER` lists older builds' reports.
- That confirmed rulings survive crashes and bad disks, and that moderators can work at the same
  time, and when members have filled the memory.
- That with memory full, a reply arrives whole or as `ERR busy`, and the connection stays open. The
  limits above were measured, and depend on the runtime, so run test/run.stet after upgrading Stet.

Generated edits, rulings, appeals and power failures are also run through the whole server, and
compared with a plain model. test/run.stet runs the built program with the largest inputs.
