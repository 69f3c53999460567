// The reports and appeals that members send.
part of state

// A version's first report opens its case. A member's second report of a version adds nothing.
// A report that names no version is of the latest.
pub fn State.add_report(
  edit self,
  post: PostId,
  named: Version?,
  reporter: Name,
  reason: Reason,
  now: Moment,
) {
  // It's filed under that very version and no other, or else it's refused.
  spec meant = named else (old @last_version(post))
  claim succeeds == (@posts.row(post) is not none and 1 <= meant <= @last_version(post))
  claim if succeeds { @cases.row((post, meant)) is not none }
  claim every key: (PostId, Version, Name) {
    @reports.row(key)
      == if succeeds and key == (post, meant, reporter) {
        some((old self).reports.row(key) else Report { reason })
      } else {
        (old self).reports.row(key)
      }
  }

  // CONFIRM goes by the count, which a new report raises and a repeated one doesn't.
  claim @reports.count_in(:under(post)) - (old self).reports.count_in(:under(post))
    == if succeeds and (old self).reports.row((post, meant, reporter)) is none { 1 } else { 0 }

  if not @posts.has(post) { fail Refusal.no_post }
  version = named else @latest_version(post)
  if not @has_version(post, version) { fail Refusal.no_version }

  if not @cases.has((post, version)) { @open_case(post, version, now) }
  key = (post, version, reporter)
  if not @reports.has(key) { @reports.insert(key, Report { reason }) }
}

fn State.open_case(edit self, post: PostId, version: Version, now: Moment) {
  proved require @cases.row((post, version)) is none
  claim if (old self).queues_longest_waiting() { @queues_longest_waiting() }

  lowest = @lowest_waiting(post)
  var case = Case(@post(post).author, now)
  case.is_queued = lowest is none and @awaits_verdict(post, case.decision)
  @cases.insert((post, version), case)

  // A post that's already waiting keeps its place, unless the clock has been set back.
  if lowest is some(other) and now < @case(post, other).reported { @requeue(post) }

  // A new case strikes nothing, and only its own post's place can change.
  spec was = old self
  prove @was_struck(post) == was.was_struck(post)
  prove if was.is_queued_by_longest_wait(post) { @is_queued_by_longest_wait(post) }
  proof other_posts_keep_their_places(was, self, post)
}

// Counts the reports of one version, or by default of them all.
pub fn State.report_count(self, post: PostId, only: Version? = none) -> Int {
  if only is some(version) {
    @reports.count_under((post, version))
  } else {
    @reports.count_under(post)
  }
}

// Returns up to `count` of those reports, each with its version and reporter, after the first
// `skipped`. Keep this and `reporter_page` the only ways to read them, since the claims about who
// sees them name those two.
pub fn State.reports_of(
  self,
  post: PostId,
  count: Size,
  only: Version? = none,
  skipped: Size = 0,
) -> List<(Version, Name, Report)> {
  var rows = @reports.all().under(post)
  if only is some(version) { rows = rows.under((post, version)) }
  for _ in 0..skipped { _ = rows.next() }
  rows.limit(count).map(row => (row.key().1, row.key().2, row.value()))
}

pub fn State.add_appeal(edit self, post: PostId, member: Name, reason: Reason, now: Moment) {
  claim succeeds == (old self).may_appeal(member, post)
  claim if succeeds {
    any version: Version {
      @cases.row((post, version))?.appeal is some(appeal) and appeal.reason == reason
    }
  }

  if not @is_reported(post) { fail Refusal.no_case }
  version = @struck_version(post) else fail Refusal.no_strike
  var case = @case(post, version)
  case.add_appeal(member, reason, now)
  @cases.put((post, version), case)
}
