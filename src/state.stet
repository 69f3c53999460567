// The saved data, and the rules that every change to it has to follow.
part reporters, state_proofs, replay_proofs

import error
import server/rules
import server/saved_state
import server/store
import ./cases { Case, Hearing, Mode, Stage }
import ./fields { Body, Name, PostId, Reason, ThreadId, Version }
import ./history { History, Strike }
import ./holds { Holds }
import ./refusal { Refusal }
import ./verdicts { Preview, Verdict }

// A post has the text of its version 1, and each later version is an edit.
pub data Post { thread: ThreadId, author: Name, body: Body }
data Edit { body: Body }
pub data Report { reason: Reason }

data PostIndexes { thread: store.Index<ThreadId> }

PostIndexes is store.Indexes<PostId, Post> {
  fn add_keys(edit self, _id: PostId, post: Post) { @thread.add(post.thread) }
}

data CaseIndexes {
  waiting: store.Index<(Text, Moment)>,  // the two queues
  undecided: store.Index<PostId>,
  decided: store.Index<PostId>,
  struck: store.Index<PostId>,
}

CaseIndexes is store.Indexes<(PostId, Version), Case> {
  fn add_keys(edit self, key: (PostId, Version), case: Case) {
    if case.is_queued and case.waiting_since(:reports) is some(since) {
      @waiting.add((Mode.reports.name, since))
    }

    if case.waiting_since(:appeals) is some(since) { @waiting.add((Mode.appeals.name, since)) }
    if case.decision is none { @undecided.add(key.0) } else { @decided.add(key.0) }
    if case.was_struck() { @struck.add_unique(key.0) }
  }
}

pub type State {
  posts: store.Table<PostId, Post, store.InMemory, PostIndexes> = store.Table(),
  edits: store.Table<(PostId, Version), Edit> = store.Table(),
  // The name is the reporter's.
  reports: store.Table<(PostId, Version, Name), Report> = store.Table(),  // with the reporter
  cases: store.Table<(PostId, Version), Case, store.InMemory, CaseIndexes> = store.Table(),
  histories: store.Table<Name, History> = store.Table(),
  holds: Holds = Holds(),
}

pub State is store.Tables {
  reports as store.key_version(2, by: report_of_version_1)
  cases as store.key_version(2, by: case_of_version_1)
}

// Before posts could be edited, keys had no version.
fn report_of_version_1(key: (PostId, Name)) -> (PostId, Version, Name)? { (key.0, 1, key.1) }
fn case_of_version_1(post: PostId) -> (PostId, Version)? { (post, 1) }

pub const database = saved_state.Database<State>.new()

pub fn State.new() -> State { State {} }

pub State is saved_state.Stored {
  fn rules(before: State, after: State, edit tx: saved_state.Tx) {
    posts_are_fixed = after.posts.all_old_rows(before.posts, _ => false)
    kept_posts = tx.keeps_rule("a post is never changed", posts_are_fixed)
    proved require kept_posts

    edits_are_fixed = after.edits.all_old_rows(before.edits, _ => false)
    kept_edits = tx.keeps_rule("an edit is never changed", edits_are_fixed)
    proved require kept_edits

    cases_only_grow = after.cases.all_changes(before.cases, (_, old_case, new_case) => {
      earlier = old_case else return true
      new_case is some(case) and case.continues(earlier)
    })

    kept_rulings = tx.keeps_rule("a ruling is never rewritten", cases_only_grow)
    proved require kept_rulings

    if not tx.skips_proof {
      proved require after.keeps_evidence_of(before)
      proved require after.keeps_rulings_of(before)
      proved require after.keeps_strikes_of(before)
      proved require if before.cases_name_authors() { after.cases_name_authors() }
      proved require if before.strikes_match_cases() { after.strikes_match_cases() }
      proved require after.judges_only_waiting(before)
      proved require if before.reports_have_cases() { after.reports_have_cases() }
      proved require if before.versions_have_texts() { after.versions_have_texts() }
      proved require if before.versions_have_texts() and before.queues_longest_waiting() {
        after.queues_longest_waiting()
      }
    }
  }
}

// Members can send any amount of text through the forum. So once memory or the disk is nearly full,
// the store's reserve is kept for the moderators, whose changes are small.
pub type Sender = forum | moderator

// Runs `apply` on a draft of the State, and returns once its edits are on disk. If it's refused,
// they're all discarded. Times are whole seconds, so that what's shown is exactly what's saved.
pub fn change<T: Copy + Owned>(
  sender: Sender,
  apply: pure fn(edit State, Moment) -> T fails Refusal uses nothing,
) -> T fails Refusal {
  claim if succeeds { saved_state.Database.change returned _ }

  database.change(rules.no_caller(), (state, tx) => {
    if sender is :moderator { tx.allow_when_full() }
    apply(edit state, tx.now.round_down(1s))
  }) catch error.Error(failure) {
    Log.line("can't save a change: {failure}")
    fail if failure.had_no_effect() { Refusal.not_saved } else { Refusal.unsure }
  }
}

// ## Posts

// The forum may send a post again, with any version's text. That changes nothing.
pub fn State.add_post(edit self, id: PostId, post: Post) {
  saved = @posts.get(id) else return @posts.insert(id, post)
  if saved.thread != post.thread or saved.author != post.author { fail Refusal.post_differs }
  if saved.body != post.body and not @was_edited_to(id, post.body) { fail Refusal.post_differs }
}

// It begins with the latest version, which is the one that the forum is likeliest to send.
fn State.was_edited_to(self, id: PostId, body: Body) -> Bool {
  claim result == any version: Version { @edits.row((id, version))?.body == body }

  for row in @edits.all().under(id).reversed() {
    prove @edits.row((id, row.key().1)) == row.value()
    if row.read(saved => saved.body == body) { return true }
  }

  false
}

// Returns the version that has this text. The earlier ones stay, since they may be evidence.
pub fn State.add_edit(edit self, id: PostId, body: Body) -> Version {
  claim if (old self).versions_have_texts() { succeeds == (@posts.row(id) is not none) }
  claim if succeeds { result == @last_version(id) and @text_of(id, result) == body }
  claim if succeeds {
    (old self).last_version(id)
      == if (old self).text_of(id, (old self).last_version(id)) == body {
        result
      } else {
        result - 1
      }
  }

  // An edit alone doesn't reopen a case, or change anything else.
  claim identical(self, State { ..old self, edits: @edits })

  latest = @latest_version(id)
  if @text(id, latest) == body { return latest }
  @edits.insert((id, latest + 1), Edit { body })
  latest + 1
}

pub fn State.post(self, id: PostId) -> Post { @posts.get(id) else fail Refusal.no_post }

pub fn State.latest_version(self, id: PostId) -> Version { 1 + @edits.count_under(id) }

pub fn State.is_edited(self, id: PostId) -> Bool { @latest_version(id) > 1 }

fn State.has_version(self, id: PostId, version: Version) -> Bool {
  1 <= version <= @latest_version(id)
}

pub fn State.text(self, id: PostId, version: Version) -> Body {
  claim if succeeds { result == @text_of(id, version) }

  if version == 1 { return @post(id).body }
  if not @posts.has(id) { fail Refusal.no_post }
  @edits.get((id, version))?.body else fail Refusal.no_version
}

// Returns a post with up to `count` of its thread's posts on each side, in order.
pub fn State.posts_around(self, id: PostId, count: Size) -> List<(PostId, Post)> {
  thread = @post(id).thread
  earlier = @posts.all_with_key(it => it.thread, thread).before(id).reversed().limit(count)
  rest = @posts.all_with_key(it => it.thread, thread).from(id).limit(count + 1)
  earlier.to_list().reversed() + rest.to_list()
}

// ## Reports and appeals

// A version's first report opens its case. A member's second report of a version adds nothing.
// A report that names no version is of the latest.
pub fn State.add_report(
  edit self,
  post: PostId,
  named: Version?,
  reporter: Name,
  reason: Reason,
  now: Moment,
) {
  // It's filed under that very version and no other, or else it's refused.
  spec meant = named else (old @last_version(post))
  claim succeeds == (@posts.row(post) is not none and 1 <= meant <= @last_version(post))
  claim if succeeds { @cases.row((post, meant)) is not none }
  claim every key: (PostId, Version, Name) {
    @reports.row(key)
      == if succeeds and key == (post, meant, reporter) {
        some((old self).reports.row(key) else Report { reason })
      } else {
        (old self).reports.row(key)
      }
  }

  // CONFIRM goes by the count, which a new report raises and a repeated one doesn't.
  claim @reports.count_in(:under(post)) - (old self).reports.count_in(:under(post))
    == if succeeds and (old self).reports.row((post, meant, reporter)) is none { 1 } else { 0 }

  if not @posts.has(post) { fail Refusal.no_post }
  version = named else @latest_version(post)
  if not @has_version(post, version) { fail Refusal.no_version }

  if not @cases.has((post, version)) { @open_case(post, version, now) }
  key = (post, version, reporter)
  if not @reports.has(key) { @reports.insert(key, Report { reason }) }
}

fn State.open_case(edit self, post: PostId, version: Version, now: Moment) {
  proved require @cases.row((post, version)) is none
  claim if (old self).queues_longest_waiting() { @queues_longest_waiting() }

  lowest = @lowest_undecided(post)
  var case = Case(@post(post).author, now)
  case.is_queued = lowest is none and @struck_version(post) is none
  @cases.insert((post, version), case)

  // A post that's already waiting keeps its place, unless the clock has been set back.
  if lowest is some(other) and now < @case(post, other).reported { @requeue(post) }

  // A new case strikes nothing, and only its own post's place can change.
  spec was = old self
  prove @was_struck(post) == was.was_struck(post)
  prove if was.is_queued_by_longest_wait(post) { @is_queued_by_longest_wait(post) }
  proof other_posts_keep_their_places(was, self, post)
}

// Counts the reports of one version, or by default of them all.
pub fn State.report_count(self, post: PostId, only: Version? = none) -> Int {
  if only is some(version) {
    @reports.count_under((post, version))
  } else {
    @reports.count_under(post)
  }
}

// Returns up to `count` of those reports, each with its version and reporter, after the first
// `skipped`. Keep this and `reporter_page` the only ways to read them, since the claims about who
// sees them name those two.
pub fn State.reports_of(
  self,
  post: PostId,
  count: Size,
  only: Version? = none,
  skipped: Size = 0,
) -> List<(Version, Name, Report)> {
  var rows = @reports.all().under(post)
  if only is some(version) { rows = rows.under((post, version)) }
  for _ in 0..skipped { _ = rows.next() }
  rows.limit(count).map(row => (row.key().1, row.key().2, row.value()))
}

pub fn State.add_appeal(edit self, post: PostId, member: Name, reason: Reason, now: Moment) {
  claim succeeds == (old self).may_appeal(member, post)
  claim if succeeds {
    any version: Version {
      @cases.row((post, version))?.appeal is some(appeal) and appeal.reason == reason
    }
  }

  if not @is_reported(post) { fail Refusal.no_case }
  version = @struck_version(post) else fail Refusal.no_strike
  var case = @case(post, version)
  case.add_appeal(member, reason, now)
  @cases.put((post, version), case)
}

// ## A post's cases

pub fn State.is_reported(self, post: PostId) -> Bool {
  claim result == any version: Version { @cases.row((post, version)) is not none }

  @cases.count_under(post) > 0
}

pub fn State.case(self, post: PostId, version: Version) -> Case {
  @cases.get((post, version)) else fail Refusal.no_case
}

fn State.struck_version(self, post: PostId) -> Version? {
  claim every version: Version {
    (result == version) == is_violation(@cases.row((post, version)))
  }

  @cases.find(it => it.struck, post).map(((key, _)) => key.1)
}

// Returns the lowest `count` of the versions that wait for a verdict on their reports.
pub fn State.waiting_versions(self, post: PostId, count: Size) -> List<Version> {
  if @struck_version(post) is not none { return [] }
  @cases.all_with_key(it => it.undecided, post).limit(count).keys().map(key => key.1)
}

pub fn State.waiting_count(self, post: PostId, besides: Version) -> Int {
  if @struck_version(post) is not none { return 0 }
  count = @cases.count_by(it => it.undecided, post)
  if @cases.get((post, besides)) is some(case) and case.decision is none {
    count - 1
  } else {
    count
  }
}

fn State.lowest_undecided(self, post: PostId) -> Version? {
  claim if result is some(lowest) { @is_undecided(post, lowest) }
  claim every version: Version {
    if @is_undecided(post, version) { result is some(lowest) and lowest <= version }
  }

  [(_, version)] = @cases.all_with_key(it => it.undecided, post).limit(1).keys() else return none
  version
}

// They're in the order that they were confirmed.
pub fn State.decided_cases(self, post: PostId) -> List<(Version, Case)> {
  decided = @cases.all_with_key(it => it.decided, post).map(row => (row.key().1, row.value()))
  decided.sorted_by(((_, case)) => case.decision?.position else panic("it came from this index"))
}

pub fn State.stage(self, post: PostId) -> Stage {
  claim (succeeds and result is :reported) == any version: Version { @is_waiting(post, version) }
  claim (succeeds and result is :overturned) == @is_overturned(post)

  if not @is_reported(post) { fail Refusal.no_case }
  if @struck_version(post) is some(version) { return @case(post, version).stage() }
  if @lowest_undecided(post) is none { :dismissed } else { :reported }
}

// ## The queues

// The version that has waited longest stands for the post, unless the post has been struck. This
// walks the post's cases, since an index by time would take memory for every case that waits.
fn State.requeue(edit self, post: PostId) {
  claim identical(self, State { ..old self, cases: @cases })
  claim every id: PostId, version: Version {
    if id == post {
      have_same_record(@cases.row((id, version)), (old self).cases.row((id, version)))
    } else {
      @cases.row((id, version)) == (old self).cases.row((id, version))
    }
  }

  claim if (old self).is_queued_at_most_once(post) { @is_queued_by_longest_wait(post) }

  if @queued_version(post) is some(queued) {
    _ = @cases.update((post, queued), case => { case.is_queued = false })
  }

  if @struck_version(post) is none and @oldest_undecided(post) is some(oldest) {
    _ = @cases.update((post, oldest), case => { case.is_queued = true })
  }
}

fn State.queued_version(self, post: PostId) -> Version? {
  claim if result is some(queued) { @is_queued(post, queued) }
  claim if result is none {
    every version: Version { not @is_queued(post, version) }
  }

  for row in @cases.all().under(post) {
    if row.read(case => case.is_queued and case.decision is none) { return row.key().1 }
  }

  none
}

fn State.oldest_undecided(self, post: PostId) -> Version? {
  claim if result is some(oldest) { @is_oldest_undecided(post, oldest) }
  claim if result is none {
    every version: Version { not @is_undecided(post, version) }
  }

  var oldest: (Version, Moment)? = none
  for row in @cases.all().under(post) {
    invariant if oldest is some((version, earliest)) {
      @is_undecided(post, version) and @cases.row((post, version))?.reported == earliest
    }

    invariant every version: Version {
      if @cases.row((post, version)) is some(case)
          and case.decision is none
          and not _rest.rows_left().has((post, version)) {
        oldest is some((_, earliest)) and earliest <= case.reported
      }
    }

    since = row.read(case => case.waiting_since(:reports)) else continue
    if oldest is some((_, earliest)) and earliest <= since { continue }
    oldest = (row.key().1, since)
  }

  oldest.map(((version, _)) => version)
}

// Why this moderator can't rule on the version, if there's a reason.
fn State.ruling_obstacle(
  self,
  moderator: Name,
  mode: Mode,
  post: PostId,
  version: Version,
) -> Refusal? {
  case = @cases.get((post, version)) else {
    if not @is_reported(post) { return :no_case }
    return if @has_version(post, version) { :not_waiting } else { :no_version }
  }

  if mode is :reports and @struck_version(post) is not none { return :not_waiting }
  case.obstacle(moderator, mode)
}

// Why this moderator can't take the version, if there's a reason.
fn State.obstacle(
  self,
  moderator: Name,
  mode: Mode,
  post: PostId,
  version: Version,
  now: Moment,
) -> Refusal? {
  if @ruling_obstacle(moderator, mode, post, version) is some(obstacle) { return obstacle }
  if @holds.is_free_for(moderator, post, now) { none } else { :held }
}

// `version` is the one that TAKE would give, which needn't be the one that has waited longest.
pub data Waiting { post: PostId, version: Version, member: Name, since: Moment }

// Returns up to `count` of the posts that this moderator could take, longest waiting first.
pub fn State.waiting_for(
  self,
  moderator: Name,
  mode: Mode,
  count: Size,
  now: Moment,
) -> List<Waiting> {
  var found = List<Waiting>()
  for row in @cases.all_by(it => it.waiting).under(mode.name) {
    if found.size == count { break }
    (post, queued) = row.key()
    if @obstacle(moderator, mode, post, queued, now) is not none { continue }

    case = row.value()
    since = case.waiting_since(mode) else panic("it came from this queue")
    version = @next_version(mode, post) else panic("a post in a queue has a waiting version")
    found.push(Waiting { post, version, member: case.member, since })
  }

  found
}

// The lowest version that waits for a verdict, or the one that an appeal would be about.
fn State.next_version(self, mode: Mode, post: PostId) -> Version? {
  match mode {
    :reports => if @struck_version(post) is none { @lowest_undecided(post) } else { none }
    :appeals => @struck_version(post)
  }
}

// The version that a moderator gets if they don't name one.
pub fn State.version_to_take(self, mode: Mode, post: PostId) -> Version {
  claim every moderator: Name, version: Version {
    if @may_rule(moderator, post, version, mode) {
      succeeds
        and if mode is :reports {
          @is_waiting(post, result) and result <= version
        } else {
          result == version
        }
    }
  }

  if @next_version(mode, post) is some(version) { return version }
  fail if @is_reported(post) { Refusal.not_waiting } else { Refusal.no_case }
}

// A moderator who already has a post, as after a lost connection, carries on with that one.
pub fn State.next_post(self, moderator: Name, mode: Mode, now: Moment) -> PostId {
  if @holds.held_by(moderator) is some(held)
      and @next_version(mode, held) is some(version)
      and @obstacle(moderator, mode, held, version, now) is none {
    return held
  }

  [first] = @waiting_for(moderator, mode, 1, now) else fail Refusal.queue_empty
  first.post
}

pub fn State.take_case(
  edit self,
  moderator: Name,
  mode: Mode,
  post: PostId,
  version: Version,
  now: Moment,
) {
  claim succeeds
    == ((old self).may_rule(moderator, post, version, mode)
      and old @holds.is_free_for(moderator, post, now))
  claim if succeeds { @holds.holder_of(post) == moderator }

  if @obstacle(moderator, mode, post, version, now) is some(obstacle) { fail obstacle }
  @holds.give(moderator, post, now)
}

pub fn State.release_case(edit self, moderator: Name) { @holds.release(moderator) }

// ## Verdicts

pub fn State.history_of(self, member: Name) -> History {
  claim result.strikes == @strikes_of(member)

  @histories.get(member) else History {}
}

pub fn State.preview(
  self,
  moderator: Name,
  post: PostId,
  version: Version,
  verdict: Verdict,
  now: Moment,
) -> Preview {
  claim succeeds
    == (@may_rule(moderator, post, version, verdict.mode()) and @holds.held_by(moderator) == post)
  claim if succeeds {
    result.post == post and result.version == version and result.verdict == verdict
  }

  if @ruling_obstacle(moderator, verdict.mode(), post, version) is some(obstacle) { fail obstacle }
  if @holds.held_by(moderator) != post { fail Refusal.not_held }
  member = @case(post, version).member
  outcome = verdict.outcome(post, @history_of(member), now)
  Preview { post, version, member, verdict, outcome }
}

// Since the preview, a strike may have expired, or a colleague may have ruled on the same member.
// `reports_seen` is how many reports the post had when it was taken, or none to ignore new ones.
pub fn State.confirm(edit self, moderator: Name, shown: Preview, reports_seen: Int?, now: Moment) {
  // A preview that still stands is accepted, unless it would bury a report. None is ever removed,
  // so any new one raises the count.
  spec buries_reports = shown.verdict is :strike(_) | :dismiss
    and reports_seen is some(seen)
    and (old self).reports.count_in(:under(shown.post)) > seen
  claim if (old self).preview(
    moderator, shown.post, shown.version, shown.verdict, now,
  ) returns fresh {
    if fresh != shown {
      fails :stale
    } else if buries_reports {
      fails :new_reports
    } else {
      succeeds
    }
  }

  claim if succeeds {
    (old self).may_rule(moderator, shown.post, shown.version, shown.verdict.mode())
      and shown.describes(old @strikes_of(shown.member), @strikes_of(shown.member), now)
  }

  claim if succeeds {
    (old self).cases.row((shown.post, shown.version)) is some(before)
      and @cases.row((shown.post, shown.version)) is some(after)
      and shown.is_recorded(before, after, moderator, now)
  }

  claim @histories.differs_only_at(old @histories, shown.member)

  // No other case changes, except that one of this post's may join the queue or leave it.
  claim every post: PostId, version: Version {
    if post != shown.post {
      @cases.row((post, version)) == (old self).cases.row((post, version))
    } else if version != shown.version {
      have_same_record(@cases.row((post, version)), (old self).cases.row((post, version)))
    }
  }

  claim if succeeds and (old self).strikes_match_cases() { @strikes_match_cases() }
  claim if succeeds and (old self).queues_longest_waiting() { @queues_longest_waiting() }

  Preview { post, version, .. } = shown
  if @preview(moderator, post, version, shown.verdict, now) != shown { fail Refusal.stale }
  if shown.verdict.mode() is :reports
      and reports_seen is some(seen)
      and @report_count(post) > seen {
    fail Refusal.new_reports
  }

  var case = @case(post, version)
  position = @cases.count_by(it => it.decided, post)
  match shown.outcome {
    :struck(rule, _, penalty) => {
      case.decide(moderator, :violation(rule, penalty), position, now)
      @histories.put(case.member, @history_of(case.member).plus(Strike(post, rule, now)))
    }
    :dismissed => case.decide(moderator, :no_violation, position, now)
    :overturned(_, _, _) => {
      case.hear(moderator, is_overturned: true, now)
      @histories.put(case.member, @history_of(case.member).without(post))
    }
    :upheld => case.hear(moderator, is_overturned: false, now)
  }

  // The strikes are simplest to follow before the queue changes.
  spec was = old self
  prove case.member == shown.member
  prove shown.describes(was.strikes_of(shown.member), @strikes_of(shown.member), now)
  prove every member: Name, id: PostId {
    if id != post or member != shown.member {
      @strike_count(member, id) == was.strike_count(member, id)
    }
  }

  @cases.put((post, version), case)
  prove if was.queues_longest_waiting() { @is_queued_at_most_once(post) }
  @requeue(post)
  @holds.release(moderator)

  // Only this case has a new ruling, so only this member's strikes for this post need checking.
  prove @rules_only_on(was, post, version)
  proof other_posts_keep_their_places(was, self, post)
  proof a_ruling_keeps_other_dues(was, self, post, version)
  prove if was.strikes_match_cases() { @strikes_each_post_once() }
  prove if was.strikes_match_cases() {
    @strike_count(shown.member, post) == @strikes_due(shown.member, post)
  }
}
