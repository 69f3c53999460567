// Who may rule on a case, and what previewing and confirming a verdict do.
part of state

// Why this moderator can't rule on the version, if there's a reason.
fn State.ruling_obstacle(
  self,
  moderator: Name,
  mode: Mode,
  post: PostId,
  version: Version,
) -> Refusal? {
  case = @cases.get((post, version)) else {
    if not @is_reported(post) { return :no_case }
    return if @has_version(post, version) { :not_waiting } else { :no_version }
  }

  if mode is :reports and not @awaits_verdict(post, case.decision) { return :not_waiting }
  case.obstacle(moderator, mode)
}

pub fn State.history_of(self, member: Name) -> History {
  claim result.strikes == @strikes_of(member)

  @histories.get(member) else History {}
}

pub fn State.preview(
  self,
  moderator: Name,
  post: PostId,
  version: Version,
  verdict: Verdict,
  now: Moment,
) -> Preview {
  claim succeeds
    == (@may_rule(moderator, post, version, verdict.mode()) and @holds.held_by(moderator) == post)
  claim if succeeds {
    result.post == post and result.version == version and result.verdict == verdict
  }

  if @ruling_obstacle(moderator, verdict.mode(), post, version) is some(obstacle) { fail obstacle }
  if @holds.held_by(moderator) != post { fail Refusal.not_held }
  member = @case(post, version).member
  outcome = verdict.outcome(post, @history_of(member), now)
  Preview { post, version, member, verdict, outcome }
}

// What a strike or a dismissal does if its post has gained reports. `seen` is how many it had when
// it was taken.
pub type NewReports = refuse(seen: Int) | ignore

// Since the preview, a strike may have expired, or a colleague may have ruled on the same member.
pub fn State.confirm(
  edit self,
  moderator: Name,
  shown: Preview,
  new_reports: NewReports,
  now: Moment,
) {
  // A preview that still stands is accepted, unless it would bury a report. None is ever removed,
  // so any new one raises the count.
  spec buries_reports = shown.verdict is :strike(_) | :dismiss
    and new_reports is :refuse(seen)
    and (old self).reports.count_in(:under(shown.post)) > seen
  claim if (old self).preview(
    moderator, shown.post, shown.version, shown.verdict, now,
  ) returns fresh {
    if fresh != shown {
      fails :stale
    } else if buries_reports {
      fails :new_reports
    } else {
      succeeds
    }
  }

  claim if succeeds {
    (old self).may_rule(moderator, shown.post, shown.version, shown.verdict.mode())
      and shown.describes(old @strikes_of(shown.member), @strikes_of(shown.member), now)
  }

  claim if succeeds {
    (old self).cases.row((shown.post, shown.version)) is some(before)
      and @cases.row((shown.post, shown.version)) is some(after)
      and shown.is_recorded(before, after, moderator, now)
  }

  claim @histories.differs_only_at(old @histories, shown.member)

  // No other case changes, except that one of this post's may join the queue or leave it.
  claim every post: PostId, version: Version {
    if post != shown.post {
      @cases.row((post, version)) == (old self).cases.row((post, version))
    } else if version != shown.version {
      have_same_record(@cases.row((post, version)), (old self).cases.row((post, version)))
    }
  }

  claim if succeeds and (old self).strikes_match_cases() { @strikes_match_cases() }
  claim if succeeds and (old self).queues_longest_waiting() { @queues_longest_waiting() }

  Preview { post, version, .. } = shown
  if @preview(moderator, post, version, shown.verdict, now) != shown { fail Refusal.stale }
  if shown.verdict.mode() is :reports
      and new_reports is :refuse(seen)
      and @report_count(post) > seen {
    fail Refusal.new_reports
  }

  var case = @case(post, version)
  position = @cases.count_by(it => it.decided, post)
  match shown.outcome {
    :struck(rule, _, penalty) => {
      case.decide(moderator, :violation(rule, penalty), position, now)
      @histories.put(case.member, @history_of(case.member).plus(Strike(post, rule, now)))
    }
    :dismissed => case.decide(moderator, :no_violation, position, now)
    :overturned(_, _, _) => {
      case.hear(moderator, is_overturned: true, now)
      @histories.put(case.member, @history_of(case.member).without(post))
    }
    :upheld => case.hear(moderator, is_overturned: false, now)
  }

  // The strikes are simplest to follow before the queue changes.
  spec was = old self
  prove case.member == shown.member
  prove shown.describes(was.strikes_of(shown.member), @strikes_of(shown.member), now)
  prove every member: Name, id: PostId {
    if id != post or member != shown.member {
      @strike_count(member, id) == was.strike_count(member, id)
    }
  }

  @cases.put((post, version), case)
  prove if was.queues_longest_waiting() { @is_queued_at_most_once(post) }
  @requeue(post)
  @holds.release(moderator)

  // Only this case has a new ruling, so only this member's strikes for this post need checking.
  prove @rules_only_on(was, post, version)
  proof other_posts_keep_their_places(was, self, post)
  proof a_ruling_keeps_other_dues(was, self, post, version)
  prove if was.strikes_match_cases() { @strikes_each_post_once() }
  prove if was.strikes_match_cases() {
    @strike_count(shown.member, post) == @strikes_due(shown.member, post)
  }
}
