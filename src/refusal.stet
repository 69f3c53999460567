// Why a command wasn't carried out. A program reads the name, and a person reads the message.
pub table Refusal | message: Str {
  unknown         | "there's no such command"
  usage           | "that command takes other arguments"
  bad_encoding    | "a line has to be UTF-8"
  bad_id          | "posts and threads are named by whole numbers"
  bad_name        | "a name is at most 128 bytes of printable words, with single spaces between"
  bad_text        | "the text is missing or too long"
  login           | "begin with LOGIN and your token"
  bad_token       | "nobody has that token"
  no_post         | "the forum hasn't sent that post"
  no_version      | "that post has no such version"
  post_differs    | "another post was saved under that number"
  own_post        | "you wrote that post, so another moderator has to rule on it"
  no_case         | "nobody has reported that post"
  queue_empty     | "no case is waiting for you"
  held            | "another moderator has that case"
  not_waiting     | "that case isn't waiting for that kind of ruling"
  not_held        | "TAKE the case first"
  no_rule         | "there's no such rule, and RULES lists them"
  no_preview      | "CONFIRM has to come straight after a preview"
  stale           | "the member's strikes have changed since that preview, so preview it again"
  new_reports     | "more reports have arrived, so TAKE the post again"
  no_strike       | "that member has no strike for that post"
  appealed        | "that strike has already been appealed"
  own_decision    | "you made that decision, so another moderator has to hear the appeal"
  wrong_mode      | "RULE and DISMISS need MODE reports, and OVERTURN and UPHOLD need MODE appeals"
  too_long        | "the line is too long"
  busy            | "the server is busy, so try again later"
  not_saved       | "nothing was saved, so try again later"
  unsure          | "that may or may not have been saved, and it's safe to repeat"
}
