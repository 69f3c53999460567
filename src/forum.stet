// The commands that the forum's own software sends.
import ./fields { BadQuoting, Words }
import ./memory { unless_busy }
import ./refusal { Refusal }
import ./reply
import ./screens
import ./state { Post, change, database }

// A line's quoting is checked before its values, so that a bad value can't hide bad quoting.
pub fn respond(line: [u8]) -> Text fails Refusal | BadQuoting {
  var words = Words(line)
  if words.is_empty() { fail Refusal.unknown }
  match words.keyword() {
    "post" => {
      words.check_quoting(numbers: 2, strings: 2)
      id = words.post()
      post = Post { thread: words.thread(), author: words.name(), body: words.body() }
      change(:forum, (draft, _) => draft.add_post(id, post))
      reply.ok("saved")
    }
    "edit" => {
      words.check_quoting(numbers: 1, strings: 1)
      (post, body) = (words.post(), words.body())
      version = change(:forum, (draft, _) => draft.add_edit(post, body))
      reply.ok("version {version}")
    }
    "report" => {
      words.check_quoting(numbers: 1, strings: 2, allows_version: true)
      (post, version) = (words.post(), words.optional_version())
      (reporter, reason) = (words.name(), words.reason())
      change(:forum, (draft, now) => draft.add_report(post, version, reporter, reason, now))
      reply.ok("reported")
    }
    "appeal" => {
      words.check_quoting(numbers: 1, strings: 2)
      (post, member, reason) = (words.post(), words.name(), words.reason())
      change(:forum, (draft, now) => draft.add_appeal(post, member, reason, now))
      reply.ok("appealed")
    }
    "case" => {
      post = words.post()
      words.finish()
      unless_busy(() => screens.case_record(database.state(), :forum, post))
    }
    "standing" => {
      words.check_quoting(numbers: 0, strings: 1)
      member = words.name()
      unless_busy(() => screens.standing(database.state(), member, Clock.now()))
    }
    else => fail Refusal.unknown
  }
}
