// Runs generated days at the forum through the State and through a plain model of README.md, which
// calls none of the program's rules. src/scenarios/server_model.tests runs them through the whole
// server too.
import ./fields { Body, Name, PostId, ThreadId }
import ./policy { Rule }
import ./screens
import ./state { Post, State }
import ./state_helpers { rule_on }
import ./verdicts { Verdict }

// With so few people and posts, steps often collide. Everyone is both a member and a moderator.
pub type Person = ann | bo | cy
pub type Number = Int where 0 <= it <= 5

pub table Pause | days: Int {
  day           | 1
  week          | 7
  month         | 30
  quarter       | 89
}

// Every post begins as `hello`.
pub type Wording = hello | pills | sorry
pub type Choice = Int where 1 <= it <= 3

// A `judge` step begins with that moderator's report of the post's latest version.
pub type Step =
  | rewrite(post: Number, text: Wording)
  | report(post: Number, version: Choice?, reporter: Person)
  | judge(moderator: Person, post: Number, version: Choice?, rule: Rule?)
  | hear(moderator: Person, post: Number, overturns: Bool)
  | wait(Pause)

fn Person.login(self) -> Name { Name.of(@name) else panic("these are valid names") }

fn Wording.body(self) -> Body { Body.of(@name) else panic("these are short") }

pub fn author_of(post: Number) -> Person {
  if post == 5 { :bo } else { :cy }
}

fn on_day(day: Int) -> Moment { Moment.epoch() + 24h * day }

// ## The model

pub data Mark { post: Number, judge: Person, points: Int, day: Int, last_day: Int }

pub data Model {
  today: Int = 0,
  texts: List<List<Wording>> = List.filled(6, [:hello]),  // each post's, from version 1 on
  first_reports: Map<(Int, Int), Int> = Map(),            // the day, by post and version
  reports: Set<(Int, Int, Person)> = Set(),
  judged: Set<(Int, Int)> = Set(),
  struck: Map<Int, Int> = Map(),  // the version, by post
  heard: Set<Int> = Set(),
  marks: List<Mark> = [],
}

table points_and_days(rule: Rule) -> (Int, Int) {
  :off_topic  => (1, 30)
  :rudeness   => (1, 90)
  :spam       => (2, 90)
  :piracy     => (3, 180)
  :privacy    => (4, 365)
  :harassment => (6, 365)
}

// Returns false if the post has no such version.
fn Model.report(edit self, post: Number, choice: Choice?, reporter: Person) -> Bool {
  version: Int = choice else @texts[post].size
  if version > @texts[post].size { return false }
  @reports.add((post, version, reporter))
  _ = @first_reports.get_or_insert((post, version), @today)
  true
}

pub fn Model.waiting(self, post: Number) -> List<Int> {
  if @struck.has(post) { return [] }
  List.filled_by(@texts[post].size, at => at + 1).filter(version => {
    @first_reports.has((post, version)) and not @judged.has((post, version))
  })
}

// The day, post and version of each line in the queue of reports.
pub fn Model.queue(self) -> List<(Int, Int, Int)> {
  var lines = List<(Int, Int, Int)>()
  for post in 0..=5 {
    version = @waiting(post).first() else continue
    days = @waiting(post).filter_map(each => @first_reports.get((post, each)))
    lines.push((days.min() else panic("it was reported"), post, version))
  }

  lines.sorted()
}

// Returns whether the step is allowed.
pub fn Model.apply(edit self, step: Step) -> Bool {
  match step {
    :rewrite(post, text) => if @texts[post].last() != text { @texts[post].push(text) }
    :report(post, choice, reporter) => return @report(post, choice, reporter)
    :judge(moderator, post, choice, rule) => {
      _ = @report(post, none, moderator)
      version = choice else @waiting(post).first() else return false
      if moderator == author_of(post) or not @waiting(post).has(version) { return false }
      @judged.add((post, version))
      (points, days) = points_and_days(rule else return true)
      @struck[post] = version
      @marks.push(Mark { post, judge: moderator, points, day: @today, last_day: @today + days - 1 })
    }
    :hear(moderator, post, overturns) => {
      at = @marks.find_where(mark => mark.post == post) else return false
      if moderator == author_of(post) or moderator == @marks[at].judge { return false }
      if not @heard.add(post) { return false }
      if overturns { _ = @marks.remove(at) }
    }
    :wait(pause) => @today += pause.days
  }

  true
}

// Returns a member's points, and how many days of suspension they have left.
pub fn Model.standing(self, member: Person) -> (Int, Int) {
  days_by_points = [0, 0, 0, 1, 3, 3, 7, 7, 30, 30, 30, 30, 365]
  var live = List<Mark>(), days_left = 0
  for mark in @marks.filter(each => author_of(each.post) == member) {
    live.retain(each => each.last_day >= mark.day)
    live.push(mark)
    days = days_by_points[min(live.sum(each => each.points), 12)]
    days_left = max(days_left, mark.day + days - @today)
  }

  (live.filter(each => each.last_day >= @today).sum(each => each.points), days_left)
}

// The reply to REPORTER for each page.
pub fn Model.reporter_pages(self, moderator: Person, reporter: Person) -> List<Text> {
  var lines = List<Text>()
  for post in 0..=5 {
    if author_of(post) == moderator { continue }
    for version in 1..=@texts[post].size {
      if not @reports.has((post, version, reporter)) { continue }
      label = if @texts[post].size > 1 { " (version {version})" } else { "" }
      outcome = @outcome(post, version)
      lines.push("  post {post} by {author_of(post).name}{label}, {outcome}: Spam\n")
    }
  }

  dismissed = lines.count(line => line.contains("dismissed"))
  counts = "  {lines.size.with_noun("report")}, {dismissed} dismissed\n"
  var pages = lines.chunks(20).map(page => page.join(""))
  if pages.is_empty() { pages.push("") }
  List.filled_by(pages.size, at => "{counts}{pages[at]}OK page {at + 1} of {pages.size}\n")
}

fn Model.outcome(self, post: Number, version: Int) -> Text {
  if @waiting(post).has(version) { return "waiting" }
  if not @judged.has((post, version)) { return "unjudged" }
  if @struck.get(post) != version { return "dismissed" }
  if @marks.any(mark => mark.post == post) { "struck" } else { "overturned" }
}

// ## The program

fn take_step(edit saved: State, step: Step, now: Moment) {
  match step {
    :rewrite(post, text) => _ = saved.add_edit(PostId(post), text.body())
    :report(post, choice, reporter) =>
      saved.add_report(PostId(post), choice, reporter.login(), "Spam", now)
    :judge(moderator, post, choice, rule) => {
      saved.add_report(PostId(post), none, moderator.login(), "Spam", now)
      verdict: Verdict = if rule is some(broken) { :strike(broken) } else { :dismiss }
      _ = rule_on(edit saved, moderator.login(), PostId(post), verdict, now, version: choice)
    }
    :hear(moderator, post, overturns) => {
      saved.add_appeal(PostId(post), author_of(post).login(), "Please", now) catch :appealed {}
      verdict: Verdict = if overturns { :overturn } else { :uphold }
      _ = rule_on(edit saved, moderator.login(), PostId(post), verdict, now)
    }
    :wait(_) => {}
  }
}

fn expect_same_versions(saved: State, model: Model, now: Moment) {
  for post in 0..=5 {
    texts =
      List.filled_by(saved.latest_version(PostId(post)), at => saved.text(PostId(post), at + 1))
    expect texts == model.texts[post].map(text => text.body())
    expect saved.waiting_versions(PostId(post), texts.size) == model.waiting(post)
  }

  queue = saved.waiting_for("ann", :reports, 100, now)
    .map(each => ((each.since - on_day(0)) / 24h, Int(each.post), each.version))

  expect queue == model.queue()
}

fn expect_same_reporters(saved: State, model: Model) {
  for moderator in Person.all {
    for member in Person.all {
      for at, page in model.reporter_pages(moderator, member) {
        expect screens.reporter_record(saved, moderator.login(), member.login(), at + 1) == page
      }
    }
  }
}

test "the program allows what the model does, and has the same versions, queue and standings" (
  steps: List<Step>,
) {
  var saved = State.new(), model = Model {}
  for post in 0..=5 {
    saved.add_post(PostId(post), Post {
      thread: ThreadId(1),
      author: author_of(post).login(),
      body: "hello",
    })
  }

  for step in steps {
    is_allowed = model.apply(step)
    now = on_day(model.today)
    var was_accepted = true
    take_step(edit saved, step, now) catch _ { was_accepted = false }
    expect was_accepted == is_allowed
    expect_same_versions(saved, model, now)
    expect_same_reporters(saved, model)

    for member in Person.all {
      standing = saved.history_of(member.login()).standing(now)
      days_left = ((standing.suspended_until else now) - now) / 24h
      expect (standing.points, days_left) == model.standing(member)
    }
  }
}
