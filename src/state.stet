// The saved data, and the rules that every change to it has to follow.
import error
import server/rules
import server/saved_state
import server/store
import ./fields { Body, Name, PostId, ThreadId }
import ./refusal { Refusal }

pub data Post { thread: ThreadId, author: Name, body: Body }

data PostIndexes { thread: store.Index<ThreadId> }

PostIndexes is store.Indexes<PostId, Post> {
  fn add_keys(edit self, _id: PostId, post: Post) { @thread.add(post.thread) }
}

pub type State { posts: store.Table<PostId, Post, store.InMemory, PostIndexes> = store.Table() }

pub State is store.Tables

pub const database = saved_state.Database<State>.new()

pub State is saved_state.Stored {
  fn rules(before: State, after: State, edit tx: saved_state.Tx) {
    tx.guard_rule("a post is never changed", after.posts.all_old_rows(before.posts, _ => false))
  }
}

// Runs `apply` on a draft of the State, and returns once its edits are on disk. If it's refused,
// they're all discarded.
pub fn change<T: Copy + Owned>(
  apply: pure fn(edit State, Moment) -> T fails Refusal uses nothing,
) -> T fails Refusal {
  database.change(
    rules.no_caller(),
    (state, tx) => apply(edit state, tx.now),
  ) catch error.Error(failure) {
    Log.line("can't save a change: {failure}")
    fail if failure.had_no_effect() { Refusal.not_saved } else { Refusal.unsure }
  }
}

// ## Posts

// The forum may send a post again, but can't change it, since it may be evidence.
pub fn State.add_post(edit self, id: PostId, post: Post) {
  saved = @posts.get(id) else return @posts.insert(id, post)
  if saved != post { fail Refusal.post_differs }
}

pub fn State.post(self, id: PostId) -> Post { @posts.get(id) else fail Refusal.no_post }

// Returns a post with up to `count` of its thread's posts on each side, in order.
pub fn State.posts_around(self, id: PostId, count: Size) -> List<(PostId, Post)> {
  thread = @post(id).thread
  earlier = @posts.all_with_key(it => it.thread, thread).before(id).reversed().limit(count)
  rest = @posts.all_with_key(it => it.thread, thread).from(id).limit(count + 1)
  earlier.to_list().reversed() + rest.to_list()
}
