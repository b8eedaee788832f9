// The stored data, and the rules that every change to it has to pass.
import server/private_rows { Private }
import server/saved_state { Tx }
import server/store
import ./access { Role }
import ./calendar { Calendar, Label }
import ./declaration { Declaration }
import ./filing { Filing }
import ./riyadh { Instant }
import ./spans { Span }
import ./window { Window }

// A time when applicants couldn't upload. Records may overlap.
pub data Outage { span: Span, reason: Label, recorded_by: Text }

pub data WindowIndexes { closing: store.Index<Instant> }

pub WindowIndexes is store.Indexes<Text, Window> {
  fn add_keys(edit self, _id: Text, window: Window) { @closing.add(window.closing) }
}

pub data FilingIndexes {
  applicant: store.Index<Text>,
  unfinished: store.Index<Instant>,  // by deadline
  closes: store.Due,
  accepted: store.Index<(Text, Instant)>,  // by window, and then by when
}

pub FilingIndexes is store.Indexes<Text, Filing> {
  fn add_keys(edit self, _id: Text, filing: Filing) {
    @applicant.add(filing.applicant)
    if filing.accepted_at is some(at) {
      @accepted.add((filing.window, at))
    } else {
      @unfinished.add(filing.deadline())
      if filing.extension is none { @closes.add(Moment.from_seconds(filing.closing)) }
    }
  }
}

pub type State {
  pub calendars: store.Table<Int, Calendar> = store.Table(),  // by version, from 1
  pub outages: store.Table<Text, Outage> = store.Table(),
  pub windows: store.Table<Text, Window, store.InMemory, WindowIndexes> = store.Table(),
  pub filings: store.Table<Text, Filing, store.InMemory, FilingIndexes> = store.Table(),

  // By the filing's id. It's kept apart so that it isn't written again with each block.
  pub declarations: store.Table<Text, Private<Declaration>> = store.Table(),
}

pub State is store.Tables

pub const database = saved_state.Database<State>.new()

pub fn State.calendar_version(self) -> Int { @calendars.size() }

// Version 0 is the usual calendar, which holds until an admin sets one.
pub fn State.calendar_at(self, version: Int) -> Calendar? {
  if version == 0 { Calendar.usual() } else { @calendars.get(version) }
}

pub fn State.calendar(self) -> Calendar {
  @calendar_at(@calendar_version()) else panic("calendars are numbered from 1, with no gaps")
}

pub fn State.window_of(self, filing: Filing) -> Window {
  @windows.get(filing.window) else panic("a window is never removed")
}

pub State is saved_state.Stored {
  keeps_members = true
  keeps_jobs = true

  fn rules(before: State, after: State, edit tx: Tx) {
    // A new table won't compile until it's listed here.
    State { calendars, outages, windows, filings, declarations } = after

    is_admin = tx.role >= Role.admin.rank
    tx.guard_rule(
      "only an admin adds a calendar, and earlier ones are kept",
      calendars.all_changes(before.calendars, (_, was, _) => is_admin and was is none),
    )

    tx.guard_rule(
      "only an admin opens a window, and only its closing ever changes",
      windows.all_changes(
        before.windows,
        (_, was, is_now) => is_admin and match (was, is_now) {
          (some(earlier), some(later)) => later == Window { ..earlier, closing: later.closing }
          (_, later) => later is not none
        },
      ),
    )

    is_clerk = tx.role >= Role.clerk.rank
    tx.guard_rule(
      "only staff record outages",
      outages.all_changes(before.outages, (_, _, _) => is_clerk),
    )

    now = tx.now.seconds()
    tx.guard_rule(
      "a declaration is made by its applicant before closing, and never changes",
      declarations.all_changes(before.declarations, (id, was, is_now) => match is_now {
        some(stored) => was is none
          and stored.owner == tx.user_id
          and filings.get(id) is some(filing)
          and filing.applicant == tx.user_id
          and now < filing.closing
        none => not filings.has(id)
      }),
    )

    tx.guard_rule(
      "a block is added only by its applicant, and before their deadline",
      filings.all_changes(before.filings, (_, was, is_now) => match (was, is_now) {
        (some(earlier), some(later)) => later.outstanding == earlier.outstanding
          or (earlier.applicant == tx.user_id and now < later.deadline())
        else => true
      }),
    )

    tx.guard_rule(
      "a filing stays its applicant's, and only they withdraw it",
      filings.all_changes(before.filings, (_, was, is_now) => match (was, is_now) {
        (some(earlier), some(later)) => later.applicant == earlier.applicant
        (some(only), none) | (none, some(only)) => only.applicant == tx.user_id
        (none, none) => true
      }),
    )

    tx.guard_rule(
      "a deadline never gets earlier",
      filings.all_changes(before.filings, (_, was, is_now) => match (was, is_now) {
        (some(earlier), some(later)) => later.deadline() >= earlier.deadline()
        else => true
      }),
    )

    tx.guard_rule(
      "an accepted filing never changes",
      filings.all_old_rows(before.filings, filing => filing.accepted_at is none),
    )
  }
}
