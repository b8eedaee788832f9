// The stored data. Every change to it has to pass `State.rules`, which lists those in src/rules.
import json { Json }
import server/members { Members }
import server/private_rows { Private }
import server/saved_state { Tx }
import server/store
import ./calendar { Calendar, Label }
import ./declaration { Declaration }
import ./filing { Filing }
import ./riyadh { Instant }
import ./rules/block_rules
import ./rules/calendar_rules
import ./rules/deadline_rules
import ./rules/declaration_rules
import ./rules/filing_rules
import ./rules/invitation_rules
import ./rules/outage_rules
import ./rules/receipt_rules
import ./rules/staff_rules
import ./rules/tender_rules
import ./rules/window_rules
import ./spans { Span }
import ./window { Window }

// A time when applicants couldn't upload. Records may overlap.
pub data Outage { span: Span, reason: Label, recorded_by: Text }

// Lets one person make an account. It's removed when they do.
pub data Invitation { expires_at: Instant }

// The record of a sealed window's opening. It has people's names, and not their ids.
pub data Opening { opened_at: Instant, opened_by: Text, bids: List<OpenedBid> }
pub data OpenedBid is Json { id: Text, applicant: Text, status: Outcome }
pub type Outcome = accepted | late

pub data WindowIndexes { closing: store.Index<Instant> }

pub WindowIndexes is store.Indexes<Text, Window> {
  fn add_keys(edit self, _id: Text, window: Window) { @closing.add(window.closing) }
}

pub data FilingIndexes {
  applicant: store.Index<Text>,
  window: store.Index<Text>,
  standing: store.Index<(Text, Text)>,  // by window, and then by applicant
  unfinished: store.Index<Instant>,     // by deadline
  closes: store.Due,
  accepted: store.Index<(Text, Instant)>,  // by window, and then by when
}

pub FilingIndexes is store.Indexes<Text, Filing> {
  fn add_keys(edit self, _id: Text, filing: Filing) {
    @applicant.add(filing.applicant)
    @window.add(filing.window)
    if filing.is_superseded { return }

    @standing.add((filing.window, filing.applicant))
    if filing.accepted_at is some(at) {
      @accepted.add((filing.window, at))
    } else {
      @unfinished.add(filing.deadline())
      if filing.extension is none { @closes.add(Moment.from_seconds(filing.closing)) }
    }
  }
}

pub type State {
  pub calendars: store.Table<Int, Calendar> = store.Table(),  // by version, from 1
  pub outages: store.Table<Text, Outage> = store.Table(),
  pub windows: store.Table<Text, Window, store.InMemory, WindowIndexes> = store.Table(),
  pub filings: store.Table<Text, Filing, store.InMemory, FilingIndexes> = store.Table(),

  // By the filing's id. It's kept apart so that it isn't written again with each block.
  pub declarations: store.Table<Text, Private<Declaration>> = store.Table(),

  // By the SHA-256 of the code, which isn't saved.
  pub invitations: store.Table<[u8; 32], Invitation> = store.Table(),

  pub openings: store.Table<Text, Opening> = store.Table(),  // by the window's id
}

pub State is store.Tables

pub const database = saved_state.Database<State>.new()

// The accounts are read second, so that they include every applicant in the state.
pub fn snapshot() -> (Frozen<State>, Frozen<Members>) { (database.state(), database.members()) }

pub fn State.calendar_version(self) -> Int { @calendars.size() }

// Version 0 is the usual calendar, which holds until an admin sets one.
pub fn State.calendar_at(self, version: Int) -> Calendar? {
  if version == 0 { Calendar.usual() } else { @calendars.get(version) }
}

pub fn State.calendar(self) -> Calendar {
  @calendar_at(@calendar_version()) else panic("calendars are numbered from 1, with no gaps")
}

pub fn State.window_of(self, filing: Filing) -> Window {
  @windows.get(filing.window) else panic("a window is never removed")
}

pub fn State.is_bid(self, filing: Filing) -> Bool { @windows.get(filing.window)?.is_sealed == true }

pub fn State.is_opened(self, window: Str) -> Bool { @openings.has(window) }

pub fn State.count_standing(self, window: Text, applicant: Text) -> Int {
  @filings.count_by(it => it.standing, (window, applicant))
}

pub fn State.has_unfinished(self, applicant: Str) -> Bool {
  own = @filings.all_with_key(it => it.applicant, applicant).values()
  own.any(filing => filing.accepted_at is none)
}

pub State is saved_state.Stored {
  keeps_members = true
  keeps_jobs = true

  fn rules(before: State, after: State, edit tx: Tx) {
    // A new table won't compile until it's listed here.
    State {
      calendars: _,
      outages: _,
      windows: _,
      filings: _,
      declarations: _,
      invitations: _,
      openings: _,
    } = after

    // If a change breaks several rules, the log names the first.
    invitation_rules.enforce(before, after, edit tx)
    calendar_rules.enforce(before, after, edit tx)
    outage_rules.enforce(before, after, edit tx)
    window_rules.enforce(before, after, edit tx)
    declaration_rules.enforce(before, after, edit tx)
    staff_rules.enforce(before, after, edit tx)
    filing_rules.enforce(before, after, edit tx)
    deadline_rules.enforce(before, after, edit tx)
    block_rules.enforce(before, after, edit tx)
    receipt_rules.enforce(before, after, edit tx)
    tender_rules.enforce_on_bids(before, after, edit tx)
    tender_rules.enforce_on_openings(before, after, edit tx)

    // A function hands those rules on to be proved for each route only if it has such a line too.
    proved require true
  }
}
