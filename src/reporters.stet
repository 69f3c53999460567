// A member's record as a reporter: what they've reported, and what became of it.
part of state

// A version is `unjudged` if it has no decision, and another version was struck.
pub type ReportOutcome = waiting | dismissed | struck | overturned | unjudged

pub data FiledReport {
  post: PostId,
  version: Version,
  author: Name,
  outcome: ReportOutcome,
  reason: Reason,
}

// The counts are of the whole record, and not just of this page.
pub data ReporterPage {
  report_count: Int = 0,
  dismissed_count: Int = 0,
  listed: List<FiledReport> = [],
}

// It keeps only one page in memory, since a member may have made any number of reports. It walks
// everyone's, at about 40 ms a million, since an index by reporter can triple the data's memory.
pub fn State.reporter_page(
  self,
  moderator: Name,
  reporter: Name,
  page: Int,
  page_size: Int,
) -> ReporterPage {
  require page_size > 0

  var found = ReporterPage {}
  for row in @reports.all() {
    (post, version, sender) = row.key()
    if sender != reporter { continue }
    case = @cases.get((post, version)) else panic("every report has a case")

    // Even a count would tell a moderator who had reported their post.
    if case.member == moderator { continue }

    outcome = @report_outcome(post, case)
    if found.report_count / page_size + 1 == page {
      reason = row.value().reason
      found.listed.push(FiledReport { post, version, author: case.member, outcome, reason })
    }

    found.report_count += 1
    if outcome is :dismissed { found.dismissed_count += 1 }
  }

  found
}

fn State.report_outcome(self, post: PostId, case: Case) -> ReportOutcome {
  match case.stage() {
    :reported => if @struck_version(post) is none { :waiting } else { :unjudged }
    :dismissed => :dismissed
    :struck | :appealed | :upheld => :struck
    :overturned => :overturned
  }
}
