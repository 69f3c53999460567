// The saved tables and their indexes. The code that reads and changes them is in src/state/.
part state/saving, state/posts, state/reports, state/post_cases, state/queues, state/rulings
part state/reporters, state/state_proofs, state/replay_proofs

import error
import server/rules
import server/saved_state
import server/store
import ./cases { Case, Decision, Hearing, Mode, Stage }
import ./fields { Body, Name, PostId, Reason, ThreadId, Version }
import ./history { History, Strike }
import ./holds { Holds }
import ./refusal { Refusal }
import ./verdicts { Preview, Verdict }

// A post has the text of its version 1, and each later version is an edit.
pub data Post { thread: ThreadId, author: Name, body: Body }
data Edit { body: Body }
pub data Report { reason: Reason }

data PostIndexes { thread: store.Index<ThreadId> }

PostIndexes is store.Indexes<PostId, Post> {
  fn add_keys(edit self, _id: PostId, post: Post) { @thread.add(post.thread) }
}

data CaseIndexes {
  waiting: store.Index<(Text, Moment)>,  // the two queues
  undecided: store.Index<PostId>,
  decided: store.Index<PostId>,
  struck: store.Index<PostId>,
}

CaseIndexes is store.Indexes<(PostId, Version), Case> {
  fn add_keys(edit self, key: (PostId, Version), case: Case) {
    if case.is_queued and case.waiting_since(:reports) is some(since) {
      @waiting.add((Mode.reports.name, since))
    }

    if case.waiting_since(:appeals) is some(since) { @waiting.add((Mode.appeals.name, since)) }
    if case.decision is none { @undecided.add(key.0) } else { @decided.add(key.0) }
    if case.was_struck() { @struck.add_unique(key.0) }
  }
}

pub type State {
  posts: store.Table<PostId, Post, store.InMemory, PostIndexes> = store.Table(),
  edits: store.Table<(PostId, Version), Edit> = store.Table(),
  // The name is the reporter's.
  reports: store.Table<(PostId, Version, Name), Report> = store.Table(),
  cases: store.Table<(PostId, Version), Case, store.InMemory, CaseIndexes> = store.Table(),
  histories: store.Table<Name, History> = store.Table(),
  holds: Holds = Holds(),
}

pub State is store.Tables {
  reports as store.key_version(2, by: report_of_version_1)
  cases as store.key_version(2, by: case_of_version_1)
}

// Before posts could be edited, keys had no version.
fn report_of_version_1(key: (PostId, Name)) -> (PostId, Version, Name)? { (key.0, 1, key.1) }
fn case_of_version_1(post: PostId) -> (PostId, Version)? { (post, 1) }

pub fn State.new() -> State { State {} }
