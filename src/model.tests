// Runs generated days at the forum through the State and through a plain model of README.md, which
// calls none of the program's rules. src/main.tests runs them through the whole server too.
import ./fields { Name, PostId, ThreadId }
import ./policy { Rule }
import ./state { Post, State }
import ./verdicts { Verdict }

// With so few people and posts, steps often collide. Everyone is both a member and a moderator.
pub type Person = ann | bo | cy
pub type Number = Int where 0 <= it <= 5

pub table Pause | days: Int {
  day           | 1
  week          | 7
  month         | 30
  quarter       | 89
}

pub type Step =
  | judge(moderator: Person, post: Number, rule: Rule?)
  | hear(moderator: Person, post: Number, overturns: Bool)
  | wait(Pause)

fn Person.login(self) -> Name { Name.of(@name) else panic("these are valid names") }

pub fn author_of(post: Number) -> Person {
  if post == 5 { :bo } else { :cy }
}

fn on_day(day: Int) -> Moment { Moment.epoch() + 24h * day }

// ## The model

pub data Mark { post: Number, judge: Person, points: Int, day: Int, last_day: Int }

pub data Model {
  today: Int = 0,
  judged: Set<Int> = Set(),
  heard: Set<Int> = Set(),
  marks: List<Mark> = [],
}

table points_and_days(rule: Rule) -> (Int, Int) {
  :off_topic  => (1, 30)
  :rudeness   => (1, 90)
  :spam       => (2, 90)
  :piracy     => (3, 180)
  :privacy    => (4, 365)
  :harassment => (6, 365)
}

// Returns whether the step is allowed.
pub fn Model.apply(edit self, step: Step) -> Bool {
  match step {
    :judge(moderator, post, rule) => {
      if moderator == author_of(post) or not @judged.add(post) { return false }
      (points, days) = points_and_days(rule else return true)
      @marks.push(Mark { post, judge: moderator, points, day: @today, last_day: @today + days - 1 })
    }
    :hear(moderator, post, overturns) => {
      at = @marks.find_where(mark => mark.post == post) else return false
      if moderator == author_of(post) or moderator == @marks[at].judge { return false }
      if not @heard.add(post) { return false }
      if overturns { _ = @marks.remove(at) }
    }
    :wait(pause) => @today += pause.days
  }

  true
}

// Returns a member's points, and how many days of suspension they have left.
pub fn Model.standing(self, member: Person) -> (Int, Int) {
  days_by_points = [0, 0, 0, 1, 3, 3, 7, 7, 30, 30, 30, 30, 365]
  var live = List<Mark>(), days_left = 0
  for mark in @marks.filter(each => author_of(each.post) == member) {
    live.retain(each => each.last_day >= mark.day)
    live.push(mark)
    days = days_by_points[min(live.sum(each => each.points), 12)]
    days_left = max(days_left, mark.day + days - @today)
  }

  (live.filter(each => each.last_day >= @today).sum(each => each.points), days_left)
}

// ## The program

fn take_step(edit saved: State, step: Step, now: Moment) {
  match step {
    :judge(moderator, post, rule) => {
      saved.add_post(PostId(post), Post {
        thread: ThreadId(1),
        author: author_of(post).login(),
        body: "",
      })

      saved.add_report(PostId(post), moderator.login(), "Spam", now)
      verdict: Verdict = if rule is some(broken) { :strike(broken) } else { :dismiss }
      rule_on(edit saved, moderator.login(), PostId(post), verdict, now)
    }
    :hear(moderator, post, overturns) => {
      saved.add_appeal(PostId(post), author_of(post).login(), "Please", now) catch :appealed {}
      verdict: Verdict = if overturns { :overturn } else { :uphold }
      rule_on(edit saved, moderator.login(), PostId(post), verdict, now)
    }
    :wait(_) => {}
  }
}

fn rule_on(edit saved: State, moderator: Name, post: PostId, verdict: Verdict, now: Moment) {
  version = saved.version_to_take(verdict.mode(), post)
  saved.take_case(moderator, verdict.mode(), post, version, now)
  saved.confirm(moderator, saved.preview(moderator, post, version, verdict, now), now)
}

test "the program allows what the model does, and gives everyone the same standing" (
  steps: List<Step>,
) {
  var saved = State.new(), model = Model {}
  for step in steps {
    is_allowed = model.apply(step)
    now = on_day(model.today)
    var was_accepted = true
    take_step(edit saved, step, now) catch _ { was_accepted = false }
    expect was_accepted == is_allowed

    for member in Person.all {
      standing = saved.history_of(member.login()).standing(now)
      days_left = ((standing.suspended_until else now) - now) / 24h
      expect (standing.points, days_left) == model.standing(member)
    }
  }
}
