// The saved data, and the rules that every change to it has to follow.
part state_proofs, replay_proofs

import error
import server/rules
import server/saved_state
import server/store
import ./cases { Case, Mode }
import ./fields { Body, Name, PostId, Reason, ThreadId, Version }
import ./history { History, Strike }
import ./holds { Holds }
import ./refusal { Refusal }
import ./verdicts { Preview, Verdict }

// A post has the text of its version 1, and each later version is an edit.
pub data Post { thread: ThreadId, author: Name, body: Body }
data Edit { body: Body }
pub data Report { reason: Reason }

data PostIndexes { thread: store.Index<ThreadId> }

PostIndexes is store.Indexes<PostId, Post> {
  fn add_keys(edit self, _id: PostId, post: Post) { @thread.add(post.thread) }
}

data CaseIndexes { waiting: store.Index<(Text, Moment)> }

CaseIndexes is store.Indexes<PostId, Case> {
  fn add_keys(edit self, _post: PostId, case: Case) {
    for mode in Mode.all {
      if case.waiting_since(mode) is some(since) { @waiting.add((mode.name, since)) }
    }
  }
}

pub type State {
  posts: store.Table<PostId, Post, store.InMemory, PostIndexes> = store.Table(),
  edits: store.Table<(PostId, Version), Edit> = store.Table(),
  // The name is the reporter's.
  reports: store.Table<(PostId, Version, Name), Report> = store.Table(),
  cases: store.Table<PostId, Case, store.InMemory, CaseIndexes> = store.Table(),
  histories: store.Table<Name, History> = store.Table(),
  holds: Holds = Holds(),
}

pub State is store.Tables { reports as store.key_version(2, by: report_of_version_1) }

// Before posts could be edited, keys had no version.
fn report_of_version_1(key: (PostId, Name)) -> (PostId, Version, Name)? { (key.0, 1, key.1) }

pub const database = saved_state.Database<State>.new()

pub fn State.new() -> State { State {} }

pub State is saved_state.Stored {
  fn rules(before: State, after: State, edit tx: saved_state.Tx) {
    posts_are_fixed = after.posts.all_old_rows(before.posts, _ => false)
    kept_posts = tx.keeps_rule("a post is never changed", posts_are_fixed)
    proved require kept_posts

    edits_are_fixed = after.edits.all_old_rows(before.edits, _ => false)
    kept_edits = tx.keeps_rule("an edit is never changed", edits_are_fixed)
    proved require kept_edits

    cases_only_grow = after.cases.all_changes(before.cases, (_, old_case, new_case) => {
      earlier = old_case else return true
      new_case is some(case) and case.continues(earlier)
    })

    kept_rulings = tx.keeps_rule("a ruling is never rewritten", cases_only_grow)
    proved require kept_rulings

    if not tx.skips_proof {
      proved require after.keeps_evidence_of(before)
      proved require after.keeps_rulings_of(before)
      proved require after.keeps_strikes_of(before)
      proved require if before.cases_name_authors() { after.cases_name_authors() }
      proved require if before.strikes_match_cases() { after.strikes_match_cases() }
    }
  }
}

// Members can send any amount of text through the forum. So once memory or the disk is nearly full,
// the store's reserve is kept for the moderators, whose changes are small.
pub type Sender = forum | moderator

// Runs `apply` on a draft of the State, and returns once its edits are on disk. If it's refused,
// they're all discarded. Times are whole seconds, so that what's shown is exactly what's saved.
pub fn change<T: Copy + Owned>(
  sender: Sender,
  apply: pure fn(edit State, Moment) -> T fails Refusal uses nothing,
) -> T fails Refusal {
  claim if succeeds { saved_state.Database.change returned _ }

  database.change(rules.no_caller(), (state, tx) => {
    if sender is :moderator { tx.allow_when_full() }
    apply(edit state, tx.now.round_down(1s))
  }) catch error.Error(failure) {
    Log.line("can't save a change: {failure}")
    fail if failure.had_no_effect() { Refusal.not_saved } else { Refusal.unsure }
  }
}

// ## Posts

// The forum may send a post again, with any version's text. That changes nothing.
pub fn State.add_post(edit self, id: PostId, post: Post) {
  saved = @posts.get(id) else return @posts.insert(id, post)
  if saved.thread != post.thread or saved.author != post.author { fail Refusal.post_differs }
  if saved.body != post.body and not @was_edited_to(id, post.body) { fail Refusal.post_differs }
}

// It begins with the latest version, which is the one that the forum is likeliest to send.
fn State.was_edited_to(self, id: PostId, body: Body) -> Bool {
  for row in @edits.all().under(id).reversed() {
    if row.read(saved => saved.body == body) { return true }
  }

  false
}

// Returns the version that has this text. The earlier ones stay, since they may be evidence.
pub fn State.add_edit(edit self, id: PostId, body: Body) -> Version {
  latest = @latest_version(id)
  if @text(id, latest) == body { return latest }
  @edits.insert((id, latest + 1), Edit { body })
  latest + 1
}

pub fn State.post(self, id: PostId) -> Post { @posts.get(id) else fail Refusal.no_post }

pub fn State.latest_version(self, id: PostId) -> Version { 1 + @edits.count_under(id) }

pub fn State.is_edited(self, id: PostId) -> Bool { @latest_version(id) > 1 }

pub fn State.text(self, id: PostId, version: Version) -> Body {
  if version == 1 { return @post(id).body }
  if not @posts.has(id) { fail Refusal.no_post }
  @edits.get((id, version))?.body else fail Refusal.no_version
}

// Returns a post with up to `count` of its thread's posts on each side, in order.
pub fn State.posts_around(self, id: PostId, count: Size) -> List<(PostId, Post)> {
  thread = @post(id).thread
  earlier = @posts.all_with_key(it => it.thread, thread).before(id).reversed().limit(count)
  rest = @posts.all_with_key(it => it.thread, thread).from(id).limit(count + 1)
  earlier.to_list().reversed() + rest.to_list()
}

// ## Reports and appeals

// The first report opens the post's case. A member's second report of a version adds nothing.
pub fn State.add_report(edit self, post: PostId, reporter: Name, reason: Reason, now: Moment) {
  claim if @posts.row(post) is not none { succeeds and @cases.row(post) is not none }
  claim if succeeds {
    @reports.row((post, @latest_version(post), reporter))
      == ((old self).reports.row((post, @latest_version(post), reporter)) else Report { reason })
  }

  if not @cases.has(post) { @cases.insert(post, Case(@post(post).author, now)) }
  key = (post, @latest_version(post), reporter)
  if not @reports.has(key) { @reports.insert(key, Report { reason }) }
}

pub fn State.report_count(self, post: PostId) -> Int { @reports.count_under(post) }

// Returns up to `count` of a post's reports, each with its version and reporter, after the first
// `skipped`. Keep this the only way to read them, since the claim about who sees them names it.
pub fn State.reports_of(
  self,
  post: PostId,
  count: Size,
  skipped: Size = 0,
) -> List<(Version, Name, Report)> {
  var rows = @reports.all().under(post)
  for _ in 0..skipped { _ = rows.next() }
  rows.limit(count).map(row => (row.key().1, row.key().2, row.value()))
}

pub fn State.case(self, post: PostId) -> Case { @cases.get(post) else fail Refusal.no_case }

pub fn State.add_appeal(edit self, post: PostId, member: Name, reason: Reason, now: Moment) {
  claim succeeds == (old self).may_appeal(member, post)
  claim if succeeds {
    @cases.row(post)?.appeal is some(appeal) and appeal.reason == reason
  }

  var case = @case(post)
  case.add_appeal(member, reason, now)
  @cases.put(post, case)
}

// ## The queues

// Why this moderator can't take the case, if there's a reason.
fn State.obstacle(self, moderator: Name, mode: Mode, post: PostId, now: Moment) -> Refusal? {
  case = @cases.get(post) else return :no_case
  if case.obstacle(moderator, mode) is some(obstacle) { return obstacle }
  if @holds.is_free_for(moderator, post, now) { none } else { :held }
}

// Returns up to `count` of the cases that this moderator could take, longest waiting first.
pub fn State.waiting_for(
  self,
  moderator: Name,
  mode: Mode,
  count: Size,
  now: Moment,
) -> List<(PostId, Case)> {
  var found = List<(PostId, Case)>()
  for row in @cases.all_by(it => it.waiting).under(mode.name) {
    if found.size == count { break }
    if @obstacle(moderator, mode, row.key(), now) is none { found.push((row.key(), row.value())) }
  }

  found
}

// A moderator who already has a case, as after a lost connection, carries on with that one.
pub fn State.next_case(self, moderator: Name, mode: Mode, now: Moment) -> PostId {
  if @holds.held_by(moderator) is some(held) and @obstacle(moderator, mode, held, now) is none {
    return held
  }

  [(post, _)] = @waiting_for(moderator, mode, 1, now) else fail Refusal.queue_empty
  post
}

pub fn State.take_case(edit self, moderator: Name, mode: Mode, post: PostId, now: Moment) {
  claim succeeds
    == ((old self).may_rule(moderator, post, mode) and old @holds.is_free_for(moderator, post, now))
  claim if succeeds { @holds.holder_of(post) == moderator }

  if @obstacle(moderator, mode, post, now) is some(obstacle) { fail obstacle }
  @holds.give(moderator, post, now)
}

pub fn State.release_case(edit self, moderator: Name) { @holds.release(moderator) }

// ## Verdicts

pub fn State.history_of(self, member: Name) -> History {
  claim result.strikes == @strikes_of(member)

  @histories.get(member) else History {}
}

pub fn State.preview(
  self,
  moderator: Name,
  post: PostId,
  verdict: Verdict,
  now: Moment,
) -> Preview {
  claim succeeds
    == (@may_rule(moderator, post, verdict.mode()) and @holds.held_by(moderator) == post)
  claim if succeeds { result.post == post and result.verdict == verdict }

  case = @case(post)
  if case.obstacle(moderator, verdict.mode()) is some(obstacle) { fail obstacle }
  if @holds.held_by(moderator) != post { fail Refusal.not_held }
  outcome = verdict.outcome(post, @history_of(case.member), now)
  Preview { post, member: case.member, verdict, outcome }
}

// Since the preview, a strike may have expired, or a colleague may have ruled on the same member.
pub fn State.confirm(edit self, moderator: Name, shown: Preview, now: Moment) {
  // A preview that still stands is always accepted.
  claim if (old self).preview(moderator, shown.post, shown.verdict, now) returns fresh {
    succeeds == (fresh == shown)
  }

  claim if succeeds {
    (old self).may_rule(moderator, shown.post, shown.verdict.mode())
      and shown.describes(old @strikes_of(shown.member), @strikes_of(shown.member), now)
  }

  claim if succeeds {
    (old self).cases.row(shown.post) is some(before)
      and @cases.row(shown.post) is some(after)
      and shown.is_recorded(before, after, moderator, now)
  }

  claim @histories.differs_only_at(old @histories, shown.member)
  claim @cases.differs_only_at(old @cases, shown.post)

  if @preview(moderator, shown.post, shown.verdict, now) != shown { fail Refusal.stale }

  var case = @case(shown.post)
  match shown.outcome {
    :struck(rule, _, penalty) => {
      case.decide(moderator, :violation(rule, penalty), now)
      @histories.put(case.member, @history_of(case.member).plus(Strike(shown.post, rule, now)))
    }
    :dismissed => case.decide(moderator, :no_violation, now)
    :overturned(_, _, _) => {
      case.hear(moderator, is_overturned: true, now)
      @histories.put(case.member, @history_of(case.member).without(shown.post))
    }
    :upheld => case.hear(moderator, is_overturned: false, now)
  }

  @cases.put(shown.post, case)
  @holds.release(moderator)
}
