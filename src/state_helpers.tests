// What's shared by the tests that work on a State directly, with no server.
import ./fields { Name, PostId, Version }
import ./state { State }
import ./verdicts { Preview, Verdict }

// Does what TAKE, a verdict and CONFIRM do, and returns the preview that was confirmed. As with
// TAKE, the version may be left out.
pub fn rule_on(
  edit saved: State,
  moderator: Name,
  post: PostId,
  verdict: Verdict,
  now: Moment,
  version: Version? = none,
) -> Preview {
  taken = version else saved.version_to_take(verdict.mode(), post)
  saved.take_case(moderator, verdict.mode(), post, taken, now)
  shown = saved.preview(moderator, post, taken, verdict, now)
  saved.confirm(moderator, shown, new_reports: :ignore, now)
  shown
}
