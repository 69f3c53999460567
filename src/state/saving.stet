// How a change is saved, and the rules that every change has to follow.
part of state

pub const database = saved_state.Database<State>.new()

pub State is saved_state.Stored {
  fn rules(before: State, after: State, edit tx: saved_state.Tx) {
    posts_are_fixed = after.posts.all_old_rows(before.posts, _ => false)
    kept_posts = tx.keeps_rule("a post is never changed", posts_are_fixed)
    proved require kept_posts

    edits_are_fixed = after.edits.all_old_rows(before.edits, _ => false)
    kept_edits = tx.keeps_rule("an edit is never changed", edits_are_fixed)
    proved require kept_edits

    cases_only_grow = after.cases.all_changes(before.cases, (_, old_case, new_case) => {
      earlier = old_case else return true
      new_case is some(case) and case.continues(earlier)
    })

    kept_rulings = tx.keeps_rule("a ruling is never rewritten", cases_only_grow)
    proved require kept_rulings

    if not tx.skips_proof {
      proved require after.keeps_evidence_of(before)
      proved require after.keeps_rulings_of(before)
      proved require after.keeps_strikes_of(before)
      proved require if before.cases_name_authors() { after.cases_name_authors() }
      proved require if before.strikes_match_cases() { after.strikes_match_cases() }
      proved require after.judges_only_waiting(before)
      proved require if before.reports_have_cases() { after.reports_have_cases() }
      proved require if before.versions_have_texts() { after.versions_have_texts() }
      proved require if before.versions_have_texts() and before.queues_longest_waiting() {
        after.queues_longest_waiting()
      }
    }
  }
}

// Members can send any amount of text through the forum. So once memory or the disk is nearly full,
// the store's reserve is kept for the moderators, whose changes are small.
pub type Sender = forum | moderator

// Runs `apply` on a draft of the State, and returns once its edits are on disk. If it's refused,
// they're all discarded. Times are whole seconds, so that what's shown is exactly what's saved.
pub fn change<T: Copy + Owned>(
  sender: Sender,
  apply: pure fn(edit State, Moment) -> T fails Refusal uses nothing,
) -> T fails Refusal {
  claim if succeeds { saved_state.Database.change returned _ }

  database.change(rules.no_caller(), (state, tx) => {
    if sender is :moderator { tx.allow_when_full() }
    apply(edit state, tx.now.round_down(1s))
  }) catch error.Error(failure) {
    Log.line("can't save a change: {failure}")
    fail if failure.had_no_effect() { Refusal.not_saved } else { Refusal.unsure }
  }
}
