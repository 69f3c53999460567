// Proves that an overturned strike leaves no trace on anyone's record, by running the real commands
// on two servers side by side. The program never calls this code.
part of state

// Each change that a caller can make. `rule` is a preview and its confirmation, since a preview
// alone changes nothing, and only one that's up to date is confirmed.
pub type Command =
  | add_post(id: PostId, post: Post)
  | add_edit(id: PostId, body: Body)
  | report(post: PostId, version: Version?, reporter: Name, reason: Reason)
  | appeal(post: PostId, member: Name, reason: Reason)
  | take_case(moderator: Name, mode: Mode, post: PostId, version: Version)
  | release(moderator: Name)
  | rule(Ruling)

pub data Ruling { moderator: Name, post: PostId, version: Version, verdict: Verdict }

// One server is sent any commands, at any times. A second is sent those that the first accepted,
// but never hears that this post was reported. It accepts them all, and once the post's strike has
// been overturned on the first, every member has the same strikes and standing on both.
pub fn overturning_is_as_if_never_reported(
  commands: [(Command, Moment)],
  post: PostId,
  member: Name,
  now: Moment,
) -> Bool fails nothing {
  claim result

  var actual = State {}, spared = State {}
  for (command, at) in commands {
    invariant spared.mirrors(actual, post)

    if not send_to_both(edit actual, edit spared, post, command, at) { return false }
  }

  if (actual.stage(post) catch _ { return true }) != :overturned { return true }

  // The post has no strike left, so leaving its strike out changes nothing.
  prove actual.strike_count(member, post) == 0
  (won, never_struck) = (actual.history_of(member), spared.history_of(member))
  won == never_struck and won.standing(now) == never_struck.standing(now)
}

// Returns false if the second server refuses a command that the first accepted.
fn send_to_both(
  edit actual: State,
  edit spared: State,
  post: PostId,
  command: Command,
  now: Moment,
) -> Bool {
  proved require spared.mirrors(actual, post)
  proved require actual.strikes_match_cases()
  claim result
  claim spared.mirrors_posts(actual)
  claim spared.mirrors_cases(actual, post)
  claim spared.mirrors_holds(actual, post)
  claim spared.mirrors_strikes(actual, post)
  claim actual.strikes_match_cases()

  proof allow_the_same(spared, actual, post)
  var draft = copy actual
  draft.carry_out(command, now) catch _ { return true }
  actual = draft
  if command.without(post) is some(rest) {
    spared.carry_out(rest, now) catch _ { return false }
  }

  if command is :rule(ruling) {
    proof ruling_keeps_mirror(old actual, actual, old spared, spared, post, ruling, now)
  }

  true
}

// A ruling or an appeal on any other post is allowed on both servers, or on neither.
proof fn allow_the_same(spared: State, actual: State, post: PostId) {
  require spared.mirrors_cases(actual, post)
  claim every member: Name, id: PostId {
    id == post or spared.may_appeal(member, id) == actual.may_appeal(member, id)
  }

  claim every moderator: Name, id: PostId, version: Version, mode: Mode {
    id == post
      or spared.may_rule(moderator, id, version, mode)
        == actual.may_rule(moderator, id, version, mode)
  }
}

fn State.carry_out(edit self, command: Command, now: Moment) {
  claim if succeeds and (old self).strikes_match_cases() { @strikes_match_cases() }

  match command {
    :add_post(id, post) => @add_post(id, post)
    :add_edit(id, body) => _ = @add_edit(id, body)
    :report(post, version, reporter, reason) => @add_report(post, version, reporter, reason, now)
    :appeal(post, member, reason) => @add_appeal(post, member, reason, now)
    :take_case(moderator, mode, post, version) => @take_case(moderator, mode, post, version, now)
    :release(moderator) => @release_case(moderator)
    :rule(ruling) => @rule(ruling, now)
  }
}

fn State.rule(edit self, ruling: Ruling, now: Moment) {
  claim succeeds
    == ((old self).may_rule(ruling.moderator, ruling.post, ruling.version, ruling.verdict.mode())
      and (old self).holds.holder_of(ruling.post) == ruling.moderator)
  claim if succeeds { @follows_ruling(old self, ruling, now) }

  Ruling { moderator, post, version, verdict } = ruling
  @confirm(moderator, @preview(moderator, post, version, verdict, now), new_reports: :ignore, now)
}

// What a ruling does, in terms of its verdict, since the two servers' previews may differ.
spec fn State.follows_ruling(self, earlier: State, ruling: Ruling, now: Moment) -> Bool {
  opaque
  Ruling { moderator, post, version, verdict } = ruling
  before = earlier.cases.row((post, version)) else return false
  after = @cases.row((post, version)) else return false
  is_recorded = if verdict is :overturn | :uphold {
    after.decision == before.decision
      and after.hearing == Hearing { moderator, is_overturned: verdict is :overturn, at: now }
  } else {
    after.hearing == before.hearing
      and after.decision?.moderator == moderator
      and is_violation(after) == (verdict is :strike(_))
  }

  keeps_other_cases = every id: PostId, other: Version {
    if id != post or other != version {
      have_same_record(@cases.row((id, other)), earlier.cases.row((id, other)))
    }
  }

  has_due_strikes = every member: Name {
    @strikes_of(member)
      == if member == before.member {
        ruling.applied_to(earlier.strikes_of(member), now)
      } else {
        earlier.strikes_of(member)
      }
  }

  is_recorded
    and after.member == before.member
    and after.appeal == before.appeal
    and keeps_other_cases
    and has_due_strikes
}

spec fn Ruling.applied_to(self, strikes: [Strike], now: Moment) -> [Strike] {
  match @verdict {
    :strike(rule) => strikes + [Strike(@post, rule, now)]
    :overturn => history.others(strikes, @post)
    :dismiss | :uphold => strikes
  }
}

// The second server makes the same ruling, unless it's on the post that it never heard was
// reported.
proof fn ruling_keeps_mirror(
  actual_before: State,
  actual: State,
  spared_before: State,
  spared: State,
  post: PostId,
  ruling: Ruling,
  now: Moment,
) {
  require spared_before.mirrors(actual_before, post)
  require actual.follows_ruling(actual_before, ruling, now)
  require if ruling.post == post {
    identical(spared, spared_before)
  } else {
    spared.follows_ruling(spared_before, ruling, now)
  }

  claim spared.mirrors_cases(actual, post) by { cases ruling.verdict }
  claim spared.mirrors_strikes(actual, post) by { cases ruling.verdict }
}

// What's left of the command if this post has no case. Taking a case also puts back the last one.
fn Command.without(self, unreported: PostId) -> Command? {
  match self {
    :report(post, _, _, _) | :appeal(post, _, _) if post == unreported => none
    :rule(ruling) if ruling.post == unreported => none
    :take_case(moderator, _, post, _) if post == unreported => :release(moderator)
    else => self
  }
}

// The two servers are at the same point, but for this post's case, its hold and its strike.
spec fn State.mirrors(self, actual: State, post: PostId) -> Bool {
  @mirrors_posts(actual)
    and @mirrors_cases(actual, post)
    and @mirrors_holds(actual, post)
    and @mirrors_strikes(actual, post)
}

spec fn State.mirrors_posts(self, actual: State) -> Bool {
  (every id: PostId { @posts.row(id) == actual.posts.row(id) })
    and (every id: PostId {
      @edits.count_in(:under(id)) == actual.edits.count_in(:under(id))
    })
    and every key: (PostId, Version) { @edits.row(key) == actual.edits.row(key) }
}

spec fn State.mirrors_cases(self, actual: State, post: PostId) -> Bool {
  every id: PostId, version: Version {
    id == post or are_alike(@cases.row((id, version)), actual.cases.row((id, version)))
  }
}

spec fn State.mirrors_holds(self, actual: State, post: PostId) -> Bool {
  every id: PostId {
    @holds.on(id) == if id == post { none } else { actual.holds.on(id) }
  }
}

spec fn State.mirrors_strikes(self, actual: State, post: PostId) -> Bool {
  every member: Name {
    @strikes_of(member) == history.others(actual.strikes_of(member), post)
  }
}

// The penalties on record may differ, since the extra strike counted toward some of them.
spec fn are_alike(one: Case?, another: Case?) -> Bool {
  one?.member == another?.member
    and one?.decision?.moderator == another?.decision?.moderator
    and (one?.decision?.finding is some(:no_violation))
      == (another?.decision?.finding is some(:no_violation))
    and one?.appeal == another?.appeal
    and one?.hearing == another?.hearing
}
