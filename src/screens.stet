// What moderators and the forum read. Nothing here changes the state.
import ./accounts { Caller }
import ./cases { Case, Mode }
import ./fields { Name, PostId, Version }
import ./history { Revision, Standing }
import ./policy { Penalty, Rule }
import ./refusal { Refusal }
import ./reply { time_text }
import ./state { FiledReport, Report, State }
import ./verdicts { Preview }

const posts_each_side = 3
const max_listed = 20

// ## Help and the rules

const commands = """
  MODE reports            judge reported posts
  MODE appeals            hear appeals
  QUEUE                   list the cases that you can take
  TAKE [post]             take that case, or the one that has waited longest
  TAKE post version       take that version, and not the lowest that's waiting
  RULE name               preview a strike for breaking that rule
  DISMISS                 preview closing the case with no strike
  OVERTURN                preview removing the strike that was appealed
  UPHOLD                  preview rejecting the appeal
  CONFIRM                 apply what you've just previewed
  RELEASE                 put your case back
  RULES                   list the forum's rules
  STANDING member         list a member's strikes and penalties
  CASE post               read a post's reports and rulings
  REPORTS post [page]     read all of a post's reports, a page at a time
  REPORTER member [page]  list a member's reports and their outcomes, except of your own posts
  CONTEXT post [version]  read a post, by default as it is now, and those around it
  QUIT
  """

pub fn help() -> Text {
  reply.ok("commands may be typed in either case", commands.lines().map(line => "{line}"))
}

pub fn rules() -> Text {
  lines = Rule.all.map(rule => {
    "{rule.name}: {rule.summary} ({points_text(rule.points)} for {rule.days} days)"
  })

  reply.ok("{lines.size} rules", lines)
}

fn points_text(points: Int) -> Text { points.with_noun("point", "points") }

// ## Queues and cases

pub fn queue(state: State, moderator: Name, mode: Mode, now: Moment) -> Text {
  waiting = state.waiting_for(moderator, mode, max_listed + 1, now)
  lines = waiting.first_items(max_listed).map(each => {
    reported = report_count_text(state.report_count(each.post, each.version))
    "post {each.post} by {each.member}, {reported}, waiting since {time_text(each.since)}"
  })

  count = if waiting.size > max_listed { "over {max_listed}" } else { "{waiting.size}" }
  reply.ok("{count} waiting for you", lines)
}

fn report_count_text(count: Int) -> Text { count.with_noun("report", "reports") }

pub fn taken_case(
  state: State,
  moderator: Name,
  mode: Mode,
  post: PostId,
  version: Version,
) -> Text {
  verdicts = match mode {
    :reports => "RULE name, DISMISS"
    :appeals => "OVERTURN, UPHOLD"
  }

  lines =
    thread_lines(state, post, version) + case_lines(state, :moderator(moderator), post, version)
  reply.ok(
    "you have post {post}; {verdicts} or RELEASE",
    lines + waiting_lines(state, post, version),
  )
}

fn waiting_lines(state: State, post: PostId, taken: Version) -> List<Text> {
  others = state.waiting_versions(post, max_listed + 1).filter(version => version != taken)
  if others.is_empty() { return [] }
  listed = others.first_items(max_listed).map(version => "{version}")
  unlisted = state.waiting_count(post, besides: taken) - listed.size
  more = if unlisted > 0 { " and {unlisted.with_commas()} more" } else { "" }
  ["other versions waiting: {listed.join(", ")}{more}"]
}

pub fn case_record(state: State, reader: Caller, post: PostId) -> Text {
  reply.ok(state.stage(post).name, case_lines(state, reader, post, only: none))
}

// Lists the reports of one version or of them all, and then every version's rulings. A moderator
// who wrote the post is only told how many reported it.
fn case_lines(state: State, reader: Caller, post: PostId, only: Version?) -> List<Text> {
  var lines: List<Text> = [report_count_text(state.report_count(post, only))]
  if reader != :moderator(state.post(post).author) {
    lines += lines_of_first_reports(state, post, only)
  }

  for (version, case) in state.decided_cases(post) {
    lines += ruling_lines(case, version_label(state, post, version, :decision))
  }

  lines
}

fn ruling_lines(case: Case, label: Str) -> List<Text> {
  decision = case.decision else return []
  finding = match decision.finding {
    :no_violation => "no rule was broken"
    :violation(rule, imposed) => "{rule.name}, {penalty_text(imposed)}"
  }

  var lines: List<Text> = [
    "{label}judged by {decision.moderator} at {time_text(decision.at)}, {finding}",
  ]
  if case.appeal is some(appeal) {
    lines.push("appealed at {time_text(appeal.at)}")
    lines.push("  {case.member}: {appeal.reason}")
  }

  if case.hearing is some(hearing) {
    lines.push("{case.stage().name} by {hearing.moderator} at {time_text(hearing.at)}")
  }

  lines
}

fn lines_of_first_reports(state: State, post: PostId, only: Version?) -> List<Text> {
  listed = state.reports_of(post, max_listed, only)
  var lines = reporters_with_reasons(state, post, listed).map(text => "  {text}")
  unlisted = state.report_count(post, only) - max_listed
  if unlisted > 0 { lines.push("  and {unlisted} more") }
  lines
}

fn reporters_with_reasons(
  state: State,
  post: PostId,
  listed: [(Version, Name, Report)],
) -> List<Text> {
  listed.map(((version, reporter, report)) => {
    "{reporter}{version_label(state, post, version, :report)}: {report.reason}"
  })
}

type LabeledLine = decision | report | post

// A line only says which version it's about once the post has more than one.
fn version_label(state: State, post: PostId, version: Version, line: LabeledLine) -> Text {
  if not state.is_edited(post) { return "" }
  match line {
    :decision => "version {version} "
    :report => " (version {version})"
    :post => " (version {version} of {state.latest_version(post)})"
  }
}

// ## Pages of reports

// One page of a list, which has `max_listed` items to a page.
data Page { number: Int, page_count: Int }

// Refuses a page that has no item on it.
fn Page.new(number: Int, item_count: Int) -> Page {
  page_count = item_count.ceil_div(max_listed)
  if not (1 <= number <= page_count) { fail Refusal.usage }
  Page { number, page_count }
}

fn Page.summary(self) -> Text { "page {@number} of {@page_count}" }

// `wanted` is none if what was typed isn't a number. That's refused here, and not as it's parsed,
// since `no_case` and `own_post` come first.
pub fn reports(state: State, moderator: Name, post: PostId, wanted: Int?) -> Text {
  // Anyone but the author can open each page that has a report on it.
  claim succeeds
    == (state.is_reported(post)
      and state.post(post) returns saved
      and saved.author != moderator
      and wanted is some(number)
      and 0 <= 20 * (number - 1) < state.report_count(post))

  if not state.is_reported(post) { fail Refusal.no_case }
  if state.post(post).author == moderator { fail Refusal.own_post }
  page = Page(wanted else fail Refusal.usage, state.report_count(post))

  listed = state.reports_of(post, max_listed, skipped: (page.number - 1) * max_listed)
  reply.ok(page.summary(), reporters_with_reasons(state, post, listed))
}

// No refusal has to come before a bad page here, so one that isn't a number was refused as it was
// parsed.
pub fn reporter_record(state: State, moderator: Name, member: Name, wanted: Int) -> Text {
  record = state.reporter_page(moderator, member, wanted, max_listed)
  page = Page(wanted, max(record.report_count, 1))  // An empty record has a page too.

  total = report_count_text(record.report_count)
  var lines: List<Text> = ["{total}, {record.dismissed_count.with_commas()} dismissed"]
  for FiledReport { post, version, author, outcome, reason } in record.listed {
    label = version_label(state, post, version, :report)
    lines.push("post {post} by {author}{label}, {outcome.name}: {reason}")
  }

  reply.ok(page.summary(), lines)
}

// ## Threads

pub fn context(state: State, id: PostId, wanted: Version?) -> Text {
  reply.ok("post {id}", thread_lines(state, id, wanted else state.latest_version(id)))
}

// Shows the post at that version, and those around it at their latest.
fn thread_lines(state: State, id: PostId, version: Version) -> List<Text> {
  var lines: List<Text> = ["thread {state.post(id).thread}"]
  for (each, post) in state.posts_around(id, posts_each_side) {
    (marker, shown) = if each == id { (">", version) } else { (" ", state.latest_version(each)) }
    label = version_label(state, each, shown, :post)
    lines.push("{marker} {each} {post.author}{label}: {state.text(each, shown)}")
  }

  lines
}

// ## Standing and verdicts

pub fn standing(state: State, member: Name, now: Moment) -> Text {
  past = state.history_of(member)
  var lines = List<Text>()
  for at, strike in past.strikes {
    cost = "{points_text(strike.points)}, {penalty_text(past.penalty(at))}"
    ending =
      "{if strike.has_expired(now) { "expired" } else { "expires" }} {time_text(strike.expires)}"
    lines.push(
      "post {strike.post}: {strike.rule.name}, {cost}, given {time_text(strike.given)}, {ending}"
    )
  }

  reply.ok(standing_text(past.standing(now)), lines)
}

// The forum's software parses this.
fn standing_text(current: Standing) -> Text {
  until = current.suspended_until.map(moment => time_text(moment)) else "none"
  "points={current.points} suspended_until={until}"
}

pub fn preview(shown: Preview) -> Text {
  reply.ok("preview; CONFIRM applies it", outcome_lines(shown))
}

pub fn confirmed(shown: Preview) -> Text { reply.ok("confirmed", outcome_lines(shown)) }

fn outcome_lines(shown: Preview) -> List<Text> {
  Preview { post, member, .. } = shown
  match shown.outcome {
    :struck(rule, earlier_points, penalty) => [
      "strike against {member} for post {post}: {rule.name}",
      "{points_text(rule.points)} + {earlier_points} unexpired: {penalty_text(penalty)}",
    ]
    :dismissed => ["no strike against {member} for post {post}"]
    :overturned(revisions, before, after) => {
      var lines: List<Text> = ["strike against {member} for post {post} is removed"]
      for revision in revisions { lines.push(revision_text(revision)) }
      if revisions.is_empty() { lines.push("no later penalty changes") }
      lines + ["before: {standing_text(before)}", "after:  {standing_text(after)}"]
    }
    :upheld => ["strike against {member} for post {post} stands"]
  }
}

fn revision_text(revision: Revision) -> Text {
  change = match revision.after {
    :warning => "disappears, leaving a warning"
    :suspension(days) => "shrinks to {days.with_noun("day", "days")}"
  }

  "post {revision.post}: {penalty_text(revision.before)} {change}"
}

fn penalty_text(penalty: Penalty) -> Text {
  match penalty {
    :warning => "warning"
    :suspension(days) => "{days}-day suspension"
  }
}
