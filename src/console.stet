// The commands that a moderator types.
import ./cases { Mode }
import ./fields { Name, PostId, Version, Words }
import ./memory { unless_busy }
import ./policy { Rule }
import ./refusal { Refusal }
import ./reply
import ./screens
import ./state { NewReports, State, change, database }
import ./verdicts { Preview, Verdict }

// What one connection remembers between commands.
pub type Session {
  pub readonly moderator: Name,
  mode: Mode = :reports,
  taken: Taken? = none,    // none until a TAKE, and again after RELEASE or a ruling
  shown: Preview? = none,  // what the last command previewed
  pub readonly has_quit: Bool = false,
}

pub fn Session.new(moderator: Name) -> Session { Session { moderator } }

// What the last successful TAKE showed, though a colleague may since have taken the post over.
data Taken {
  post: PostId,
  version: Version,
  report_count: Int,         // how many reports the post had then, of all its versions
  was_warned: Bool = false,  // whether CONFIRM has since been refused for new ones
}

// New reports refuse only one CONFIRM, or a flood of them could put off the ruling forever.
fn Taken.new_reports(self) -> NewReports {
  if @was_warned { :ignore } else { :refuse(@report_count) }
}

type Command =
  | help
  | rules
  | set_mode(Mode)
  | look_up(Lookup)
  | take_case(post: PostId?, version: Version?)
  | release
  | preview(Verdict)
  | confirm
  | quit

// A command that only shows some of the saved data.
type Lookup =
  | queue
  | standing(member: Name)
  | case_record(post: PostId)
  | reports(post: PostId, page: Int?)  // The page is none if what was typed isn't a number.
  | reporter(member: Name, page: Int)
  | context(post: PostId, version: Version?)

fn parse(line: [u8]) -> Command {
  var words = Words(line)
  command: Command = match words.keyword() {
    "help" => :help
    "rules" => :rules
    "mode" => :set_mode(Mode.from_name(words.keyword()) else fail Refusal.usage)
    "queue" => :look_up(:queue)
    "take" =>
      :take_case(if words.is_empty() { none } else { words.post() }, words.optional_version())
    "release" => :release
    "rule" => :preview(:strike(Rule.from_name(words.keyword()) else fail Refusal.no_rule))
    "dismiss" => :preview(:dismiss)
    "overturn" => :preview(:overturn)
    "uphold" => :preview(:uphold)
    "confirm" => :confirm
    "standing" => :look_up(:standing(words.typed_name()))
    "case" => :look_up(:case_record(words.post()))
    "reports" => :look_up(:reports(words.post(), words.page()))
    "reporter" => :look_up(:reporter(words.typed_name(), words.page() else fail Refusal.usage))
    "context" => :look_up(:context(words.post(), words.optional_version()))
    "quit" => :quit
    else => fail Refusal.unknown
  }

  words.finish()
  command
}

pub fn Session.respond(edit self, line: [u8]) -> Text fails Refusal {
  claim @moderator == old @moderator

  // No command fetches the reporters or reasons of a case against the moderator who typed it.
  claim before State.reports_of(self: saved, post: post) {
    not saved.is_against(old @moderator, post)
  }

  // A reporter's record is the one that was asked for, as this moderator may see it.
  claim before State.reporter_page(_, moderator, member, page, _) {
    moderator == old @moderator
      and any parse(_) returned command { command == :look_up(:reporter(member, page)) }
  }

  // A lookup saves nothing, and leaves the connection on its case.
  claim if parse returned :look_up(_) { change never called and @taken == old @taken }

  // Only a successful TAKE chooses what a verdict is on. It comes with one warning of new reports,
  // which only that refusal of CONFIRM uses up.
  claim if succeeds and parse returned :take_case(_, _) {
    @taken is some(taken) and not taken.was_warned
  } else if succeeds and (parse returned :release or parse returned :confirm) {
    @taken is none
  } else if fails :new_reports and parse returned :confirm {
    (old @taken) is some(earlier) and @taken == Taken { ..earlier, was_warned: true }
  } else {
    @taken == old @taken
  }

  // The version that TAKE chooses is the one that it showed.
  claim not (succeeds and parse returned :take_case(_, _))
    or any screens.taken_case(post: post, version: version) returned _ {
      @taken?.post == post and @taken?.version == version
    }

  // A preview saves nothing. The one that's kept for CONFIRM was asked for, and is in the reply.
  claim if parse returned :preview(_) { change never called }
  claim if @shown is some(preview) {
    (any parse(_) returned command { command == :preview(preview.verdict) })
      and (old @taken) is some(taken)
      and (preview.post, preview.version) == (taken.post, taken.version)
      and succeeds
      and result == screens.preview(preview)
  }

  // Only CONFIRM makes a ruling. It's the one that the last reply showed, in this moderator's name.
  claim before State.confirm(_, moderator, shown, _, _) {
    parse returned :confirm and moderator == old @moderator and shown == old @shown
  }

  // A ruling is checked against the last successful TAKE's count, until that has refused one.
  claim before State.confirm(new_reports: new_reports) {
    (old @taken) is some(taken)
      and if taken.was_warned {
        new_reports is :ignore
      } else {
        new_reports == :refuse(taken.report_count)
      }
  }

  // A preview lasts for one command, so a mistyped second RULE can't leave the first in force.
  shown = @shown.take()
  match parse(line) {
    :help => screens.help()
    :rules => screens.rules()
    :set_mode(mode) => {
      @mode = mode
      reply.ok("mode {mode.name}")
    }
    :look_up(lookup) => unless_busy(() => @look_up(lookup))
    :take_case(post, version) => @take_case(post, version)
    :release => {
      @release()
      reply.ok("you have no case")
    }
    :preview(verdict) => @preview(verdict)
    :confirm => @confirm(shown else fail Refusal.no_preview)
    :quit => {
      @has_quit = true
      reply.ok("bye")
    }
  }
}

fn Session.look_up(self, lookup: Lookup) -> Text {
  saved = database.state()
  match lookup {
    :queue => screens.queue(saved, @moderator, @mode, Clock.now())
    :standing(member) => screens.standing(saved, member, Clock.now())
    :case_record(post) => screens.case_record(saved, :moderator(@moderator), post)
    :reports(post, page) => screens.reports(saved, @moderator, post, page)
    :reporter(member, page) => screens.reporter_record(saved, @moderator, member, page)
    :context(post, version) => screens.context(saved, post, version)
  }
}

fn Session.take_case(edit self, wanted_post: PostId?, wanted_version: Version?) -> Text {
  // The next verdict is about the version that was asked for, taken and shown.
  claim if succeeds {
    @taken is some(Taken { post, version, .. })
      and (wanted_post is none or wanted_post == post)
      and (wanted_version is none or wanted_version == version)
      and State.take_case(post: post, version: version) returned _
      and screens.taken_case(post: post, version: version) returned _
  }

  // A report is new unless it's in the very data that the reply was written from.
  claim if succeeds {
    any screens.taken_case(state: saved, post: post) returned _ {
      @taken?.report_count == saved.report_count(post)
    }
  }

  (post, version) = change(:moderator, (draft, now) => {
    post = wanted_post else draft.next_post(@moderator, @mode, now)
    version = wanted_version else draft.version_to_take(@mode, post)
    draft.take_case(@moderator, @mode, post, version, now)
    (post, version)
  })

  saved = database.state()
  screen = unless_busy(() => screens.taken_case(saved, @moderator, @mode, post, version))
  @taken = Taken { post, version, report_count: saved.report_count(post) }
  screen
}

fn Session.release(edit self) {
  change(:moderator, (draft, _) => draft.release_case(@moderator))
  @taken = none
}

fn Session.preview(edit self, verdict: Verdict) -> Text {
  if verdict.mode() != @mode { fail Refusal.wrong_mode }
  Taken { post, version, .. } = @taken else fail Refusal.not_held
  Preview { member, outcome, .. } = memory.in_own_task(
    () => database.state().preview(@moderator, post, version, verdict, Clock.now())
  )

  // It's put together here, since a proof can't follow a value out of another task.
  preview = Preview { post, version, member, verdict, outcome }
  @shown = preview
  screens.preview(preview)
}

fn Session.confirm(edit self, shown: Preview) -> Text {
  // The moderator is only told that it's confirmed once the ruling has been made and saved.
  claim if succeeds { change returned _ and result == screens.confirmed(shown) }
  claim before screens.confirmed(told) { State.confirm(shown: told) returned _ }

  taken = @taken else panic("the command just before previewed the case that was taken")
  change(:moderator, (draft, now) => {
    draft.confirm(@moderator, shown, taken.new_reports(), now)
  }) catch :new_reports {
    @taken = Taken { ..taken, was_warned: true }
    fail Refusal.new_reports
  }

  @taken = none
  screens.confirmed(shown)
}
