// Posts, their versions and their threads.
part of state

// The forum may send a post again, with any version's text. That changes nothing.
pub fn State.add_post(edit self, id: PostId, post: Post) {
  saved = @posts.get(id) else return @posts.insert(id, post)
  if saved.thread != post.thread or saved.author != post.author { fail Refusal.post_differs }
  if saved.body != post.body and not @was_edited_to(id, post.body) { fail Refusal.post_differs }
}

// It begins with the latest version, which is the one that the forum is likeliest to send.
fn State.was_edited_to(self, id: PostId, body: Body) -> Bool {
  claim result == any version: Version { @edits.row((id, version))?.body == body }

  for row in @edits.all().under(id).reversed() {
    prove @edits.row((id, row.key().1)) == row.value()
    if row.read(saved => saved.body == body) { return true }
  }

  false
}

// Returns the version that has this text. The earlier ones stay, since they may be evidence.
pub fn State.add_edit(edit self, id: PostId, body: Body) -> Version {
  claim if (old self).versions_have_texts() { succeeds == (@posts.row(id) is not none) }
  claim if succeeds { result == @last_version(id) and @text_of(id, result) == body }
  claim if succeeds {
    (old self).last_version(id)
      == if (old self).text_of(id, (old self).last_version(id)) == body {
        result
      } else {
        result - 1
      }
  }

  // An edit alone doesn't reopen a case, or change anything else.
  claim identical(self, State { ..old self, edits: @edits })

  latest = @latest_version(id)
  if @text(id, latest) == body { return latest }
  @edits.insert((id, latest + 1), Edit { body })
  latest + 1
}

pub fn State.post(self, id: PostId) -> Post { @posts.get(id) else fail Refusal.no_post }

pub fn State.latest_version(self, id: PostId) -> Version { 1 + @edits.count_under(id) }

pub fn State.is_edited(self, id: PostId) -> Bool { @latest_version(id) > 1 }

fn State.has_version(self, id: PostId, version: Version) -> Bool {
  1 <= version <= @latest_version(id)
}

pub fn State.text(self, id: PostId, version: Version) -> Body {
  claim if succeeds { result == @text_of(id, version) }

  if version == 1 { return @post(id).body }
  if not @posts.has(id) { fail Refusal.no_post }
  @edits.get((id, version))?.body else fail Refusal.no_version
}

// Returns a post with up to `count` of its thread's posts on each side, in order.
pub fn State.posts_around(self, id: PostId, count: Size) -> List<(PostId, Post)> {
  thread = @post(id).thread
  earlier = @posts.all_with_key(it => it.thread, thread).before(id).reversed().limit(count)
  rest = @posts.all_with_key(it => it.thread, thread).from(id).limit(count + 1)
  earlier.to_list().reversed() + rest.to_list()
}
