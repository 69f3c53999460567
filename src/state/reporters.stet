// A member's record as a reporter: what they've reported, and what became of it.
part of state

// A version is `unjudged` if it has no decision, and another version was struck.
pub type ReportOutcome = waiting | dismissed | struck | overturned | unjudged

pub data FiledReport {
  post: PostId,
  version: Version,
  author: Name,
  outcome: ReportOutcome,
  reason: Reason,
}

// The counts are of the whole record, and not just of this page.
pub data ReporterPage {
  report_count: Int = 0,
  dismissed_count: Int = 0,
  listed: List<FiledReport> = [],
}

// It keeps only one page in memory, since a member may have made any number of reports. It walks
// everyone's, at about 40 ms a million, since an index by reporter can triple the data's memory.
pub fn State.reporter_page(
  self,
  moderator: Name,
  reporter: Name,
  page: Int,
  page_size: Int,
) -> ReporterPage {
  require page_size > 0

  // Each line is a real report with its true outcome, and none is of the moderator's own post.
  claim if @cases_name_authors() {
    every report in result.listed {
      @is_true_of(reporter, report) and not @is_against(moderator, report.post)
    }
  }

  // The counts miss no report, and include none of the moderator's own posts.
  claim if @cases_name_authors() {
    any record: List<(PostId, Version)> { @has_counts_of(result, record, moderator, reporter) }
  }

  // Every page is full, until the reports run out.
  claim if page >= 1 {
    result.listed.size == (result.report_count - (page - 1) * page_size).clamp(0, page_size)
  }

  var found = ReporterPage {}
  spec var counted: List<(PostId, Version)> = []
  for row in @reports.all() {
    // So far, each report that the moderator may see has been counted once.
    invariant if @cases_name_authors() {
      every key: (PostId, Version) {
        is_done = not _rest.rows_left().has((key.0, key.1, reporter))
        counted.count(each => each == key)
          == if is_done and @may_see(moderator, reporter, key) { 1 } else { 0 }
      }
    }

    invariant counted.size + _rest.rows_allowed() <= 1 << 32  // so that it fits in a List
    invariant found.report_count == counted.size
    invariant found.dismissed_count
      == counted.count(each => @has_outcome(each.0, each.1, :dismissed))

    (post, version, sender) = row.key()
    if sender != reporter { continue }
    case = @cases.get((post, version)) else panic("every report has a case")

    // Even a count would tell a moderator who had reported their post.
    if case.member == moderator { continue }

    outcome = @report_outcome(post, case)
    if found.report_count / page_size + 1 == page {
      reason = row.value().reason
      found.listed.push(FiledReport { post, version, author: case.member, outcome, reason })
    }

    found.report_count += 1
    spec counted += [(post, version)]
    if outcome is :dismissed { found.dismissed_count += 1 }
  }

  found
}

fn State.report_outcome(self, post: PostId, case: Case) -> ReportOutcome {
  match case.stage() {
    :reported => if @awaits_verdict(post, case.decision) { :waiting } else { :unjudged }
    :dismissed => :dismissed
    :struck | :appealed | :upheld => :struck
    :overturned => :overturned
  }
}

// ## Terms for the claims

// Whether the member made this very report, and it has its post's author and its version's outcome.
spec fn State.is_true_of(self, reporter: Name, report: FiledReport) -> Bool {
  @reports.row((report.post, report.version, reporter))?.reason == report.reason
    and @is_against(report.author, report.post)
    and @has_outcome(report.post, report.version, report.outcome)
}

spec fn State.has_outcome(self, post: PostId, version: Version, outcome: ReportOutcome) -> Bool {
  case = @cases.row((post, version))
  match outcome {
    :waiting => @is_waiting(post, version)
    :dismissed => case?.decision?.finding is some(:no_violation)
    :struck => is_violation(case) and case?.hearing?.is_overturned != true
    :overturned => case?.hearing?.is_overturned == true
    :unjudged => @is_undecided(post, version) and @was_struck(post)
  }
}

spec fn State.may_see(self, moderator: Name, reporter: Name, key: (PostId, Version)) -> Bool {
  (post, version) = key
  @reports.row((post, version, reporter)) is not none and not @is_against(moderator, post)
}

// Whether `record` has each report that the moderator may see, once, and the page has its counts.
spec fn State.has_counts_of(
  self,
  page: ReporterPage,
  record: [(PostId, Version)],
  moderator: Name,
  reporter: Name,
) -> Bool {
  page.report_count == record.size
    and page.dismissed_count == record.count(each => @has_outcome(each.0, each.1, :dismissed))
    and every key: (PostId, Version) {
      record.count(each => each == key) == if @may_see(moderator, reporter, key) { 1 } else { 0 }
    }
}
