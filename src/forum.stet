// The commands that the forum's own software sends.
import ./fields { Words }
import ./refusal { Refusal }
import ./reply
import ./screens
import ./state { Post, change, database }

pub fn respond(line: [u8]) -> Text fails Refusal {
  var words = Words(line)
  if words.is_empty() { fail Refusal.unknown }
  match words.keyword() {
    "post" => {
      id = words.post()
      post = Post { thread: words.thread(), author: words.name(), body: words.body() }
      change(:forum, (draft, _) => draft.add_post(id, post))
      reply.ok("saved")
    }
    "report" => {
      (post, reporter, reason) = (words.post(), words.name(), words.reason())
      change(:forum, (draft, now) => draft.add_report(post, reporter, reason, now))
      reply.ok("reported")
    }
    "appeal" => {
      (post, member, reason) = (words.post(), words.name(), words.reason())
      change(:forum, (draft, now) => draft.add_appeal(post, member, reason, now))
      reply.ok("appealed")
    }
    "case" => {
      post = words.post()
      words.finish()
      screens.case_record(database.state(), post)
    }
    "standing" => {
      member = words.name()
      words.finish()
      screens.standing(database.state(), member, Clock.now())
    }
    else => fail Refusal.unknown
  }
}
