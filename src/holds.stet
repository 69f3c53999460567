// Who is working on which case. A case has at most one holder, and a moderator at most one case.
import server/store
import ./fields { Name, PostId }

// After this long a colleague may take the case over. Until one does, it stays with its holder.
const hold_time = 15m

data Hold { moderator: Name, until: Moment }
data HoldIndexes { moderator: store.Index<Name> }

HoldIndexes is store.Indexes<PostId, Hold> {
  fn add_keys(edit self, _post: PostId, hold: Hold) { @moderator.add_unique(hold.moderator) }
}

pub type Holds { by_post: store.Table<PostId, Hold, store.InMemory, HoldIndexes> = store.Table() }

pub Holds is store.Tables

pub fn Holds.new() -> Holds { Holds {} }

pub spec fn Holds.on(self, post: PostId) -> Hold? { @by_post.row(post) }

pub spec fn Holds.holder_of(self, post: PostId) -> Name? { @on(post)?.moderator }

pub fn Holds.held_by(self, moderator: Name) -> PostId? {
  claim every post: PostId { (result == post) == (@holder_of(post) == moderator) }

  @by_post.find(it => it.moderator, moderator).map(((post, _)) => post)
}

pub fn Holds.is_free_for(self, moderator: Name, post: PostId, now: Moment) -> Bool {
  claim result == not (@on(post) is some(hold) and hold.moderator != moderator and now < hold.until)

  hold = @by_post.get(post) else return true
  hold.moderator == moderator or now >= hold.until
}

pub fn Holds.give(edit self, moderator: Name, post: PostId, now: Moment) {
  proved require @is_free_for(moderator, post, now)
  claim @on(post) == Hold { moderator, until: now + 15m }
  claim every other: PostId {
    if other != post {
      @on(other) == (old self).left_after_release(moderator, other)
    }
  }

  @release(moderator)
  @by_post.put(post, Hold { moderator, until: now + hold_time })
}

pub fn Holds.release(edit self, moderator: Name) {
  claim every post: PostId { @on(post) == (old self).left_after_release(moderator, post) }

  if @held_by(moderator) is some(post) { @by_post.remove(post) }
}

spec fn Holds.left_after_release(self, moderator: Name, post: PostId) -> Hold? {
  if @holder_of(post) == moderator { none } else { @on(post) }
}
