// What moderators read. Nothing here changes the state.
import ./fields { PostId }
import ./reply
import ./state { State }

const posts_each_side = 3

const commands = """
  CONTEXT post      read a post and those around it
  QUIT
  """

pub fn help() -> Text {
  reply.ok("commands may be typed in either case", commands.lines().map(line => "{line}"))
}

pub fn context(state: State, id: PostId) -> Text { reply.ok("post {id}", thread_lines(state, id)) }

fn thread_lines(state: State, id: PostId) -> List<Text> {
  var lines: List<Text> = ["thread {state.post(id).thread}"]
  for (each, post) in state.posts_around(id, posts_each_side) {
    lines.push("{if each == id { ">" } else { " " }} {each} {post.author}: {post.body}")
  }

  lines
}
