// The stored data, and the rules that every change to it has to pass.
import json { Json }
import server/private_rows { Private }
import server/saved_state { Tx }
import server/store
import ./access { Role }
import ./calendar { Calendar, Label }
import ./declaration { Declaration }
import ./filing { Filing }
import ./riyadh { Instant }
import ./rules/calendar_rules
import ./rules/deadline_rules
import ./rules/filing_changes { all_edits, all_new, all_removed, all_superseded }
import ./rules/invitation_rules
import ./rules/outage_rules
import ./rules/receipt_rules
import ./rules/staff_rules
import ./rules/tender_rules
import ./rules/window_rules
import ./spans { Span }
import ./window { Window }

// A time when applicants couldn't upload. Records may overlap.
pub data Outage { span: Span, reason: Label, recorded_by: Text }

// Lets one person make an account. It's removed when they do.
pub data Invitation { expires_at: Instant }

// The record of a sealed window's opening. It has people's names, and not their ids.
pub data Opening { opened_at: Instant, opened_by: Text, bids: List<OpenedBid> }
pub data OpenedBid is Json { id: Text, applicant: Text, status: Outcome }
pub type Outcome = accepted | late

pub data WindowIndexes { closing: store.Index<Instant> }

pub WindowIndexes is store.Indexes<Text, Window> {
  fn add_keys(edit self, _id: Text, window: Window) { @closing.add(window.closing) }
}

pub data FilingIndexes {
  applicant: store.Index<Text>,
  window: store.Index<Text>,
  standing: store.Index<(Text, Text)>,  // by window, and then by applicant
  unfinished: store.Index<Instant>,     // by deadline
  closes: store.Due,
  accepted: store.Index<(Text, Instant)>,  // by window, and then by when
}

pub FilingIndexes is store.Indexes<Text, Filing> {
  fn add_keys(edit self, _id: Text, filing: Filing) {
    @applicant.add(filing.applicant)
    @window.add(filing.window)
    if filing.is_superseded { return }

    @standing.add((filing.window, filing.applicant))
    if filing.accepted_at is some(at) {
      @accepted.add((filing.window, at))
    } else {
      @unfinished.add(filing.deadline())
      if filing.extension is none { @closes.add(Moment.from_seconds(filing.closing)) }
    }
  }
}

pub type State {
  pub calendars: store.Table<Int, Calendar> = store.Table(),  // by version, from 1
  pub outages: store.Table<Text, Outage> = store.Table(),
  pub windows: store.Table<Text, Window, store.InMemory, WindowIndexes> = store.Table(),
  pub filings: store.Table<Text, Filing, store.InMemory, FilingIndexes> = store.Table(),

  // By the filing's id. It's kept apart so that it isn't written again with each block.
  pub declarations: store.Table<Text, Private<Declaration>> = store.Table(),

  // By the SHA-256 of the code, which isn't saved.
  pub invitations: store.Table<[u8; 32], Invitation> = store.Table(),

  pub openings: store.Table<Text, Opening> = store.Table(),  // by the window's id
}

pub State is store.Tables

pub const database = saved_state.Database<State>.new()

pub fn State.calendar_version(self) -> Int { @calendars.size() }

// Version 0 is the usual calendar, which holds until an admin sets one.
pub fn State.calendar_at(self, version: Int) -> Calendar? {
  if version == 0 { Calendar.usual() } else { @calendars.get(version) }
}

pub fn State.calendar(self) -> Calendar {
  @calendar_at(@calendar_version()) else panic("calendars are numbered from 1, with no gaps")
}

pub fn State.window_of(self, filing: Filing) -> Window {
  @windows.get(filing.window) else panic("a window is never removed")
}

pub fn State.is_bid(self, filing: Filing) -> Bool { @windows.get(filing.window)?.is_sealed == true }

pub fn State.is_opened(self, window: Str) -> Bool { @openings.has(window) }

pub fn State.count_standing(self, window: Text, applicant: Text) -> Int {
  @filings.count_by(it => it.standing, (window, applicant))
}

pub fn State.has_unfinished(self, applicant: Str) -> Bool {
  own = @filings.all_with_key(it => it.applicant, applicant).values()
  own.any(filing => filing.accepted_at is none)
}

pub State is saved_state.Stored {
  keeps_members = true
  keeps_jobs = true

  fn rules(before: State, after: State, edit tx: Tx) {
    // A new table won't compile until it's listed here.
    State {
      calendars: _,
      outages: _,
      windows: _,
      filings: _,
      declarations: _,
      invitations: _,
      openings: _,
    } = after

    invitation_rules.enforce(before, after, edit tx)
    calendar_rules.enforce(before, after, edit tx)
    outage_rules.enforce(before, after, edit tx)
    window_rules.enforce(before, after, edit tx)

    (user_id, now) = (copy tx.user_id, tx.now.seconds())
    declared_in_time = tx.keeps_rule(
      "a declaration is made by its applicant before closing, and never changes",
      after.declarations.all_changes(before.declarations, (id, was, is_now) => match is_now {
        some(stored) => was is none
          and stored.owner == user_id
          and after.filings.get(id) is some(filing)
          and filing.applicant == user_id
          and now < filing.closing
        none => not after.filings.has(id)
      }),
    )
    proved require declared_in_time

    starts_afresh = tx.keeps_rule(
      "a new filing waits for each declared block, and has no attempt and no extra time",
      all_new(before, after, (id, filing) => {
        access.declaration_of(after, filing.applicant, id) is some(declaration)
          and filing.outstanding == declaration.block_sizes()
          and filing.total_bytes == filing.outstanding.sum()
          and filing.declared_at == now
          and filing.attempted_at is none
          and filing.started_at is none
          and filing.extension is none
          and filing.accepted_at is none
      }),
    )
    proved require starts_afresh

    closes_with_window = tx.keeps_rule(
      "a new filing closes with its window, or with the filing that it replaces",
      all_new(before, after, (_, filing) => {
        if all_removed(before, after, _ => false) and all_superseded(before, after, _ => false) {
          after.windows.get(filing.window)?.closing == filing.closing
        } else {
          all_removed(before, after, replaced => {
            replaced.window == filing.window and replaced.closing == filing.closing
          })
            and all_superseded(before, after, replaced => {
              replaced.window == filing.window
                and after.windows.get(filing.window) is some(window)
                and max(replaced.closing, window.closing) == filing.closing
            })
        }
      }),
    )
    proved require closes_with_window

    sent_in_time = tx.keeps_rule(
      "a block is added only by its applicant, and before their deadline",
      all_edits(before, after, (earlier, later) => {
        later.outstanding == earlier.outstanding
          or (earlier.applicant == user_id and now < later.deadline())
          or only_loses(earlier, later)
      }),
    )
    proved require sent_in_time

    attempt_is_kept = tx.keeps_rule(
      "only its applicant puts an upload under way, and its earliest attempt is never forgotten",
      all_edits(before, after, (earlier, later) => {
        later.attempted_at == earlier.attempted_at
          or (earlier.applicant == user_id
            and later.attempted_at is some(at)
            and at < (earlier.attempted_at else earlier.closing))
          or (earlier.attempted_at is none and later.attempted_at == earlier.started_at)
      }),
    )
    proved require attempt_is_kept

    stays_owned = tx.keeps_rule(
      "a filing stays its applicant's, and only they withdraw it",
      after.filings.all_changes(before.filings, (_, was, is_now) => match (was, is_now) {
        (some(earlier), some(later)) => later.applicant == earlier.applicant
        (some(only), none) | (none, some(only)) => only.applicant == user_id
        (none, none) => true
      }),
    )
    proved require stays_owned

    never_earlier = tx.keeps_rule(
      "a deadline never gets earlier",
      all_edits(before, after, (earlier, later) => later.deadline() >= earlier.deadline()),
    )
    proved require never_earlier

    is_final = tx.keeps_rule(
      "an accepted filing never changes, except to be superseded",
      after.filings.all_changes(before.filings, (_, was, is_now) => match was {
        some(earlier) => earlier.accepted_at is none or is_now == earlier.superseded()
        none => true
      }),
    )
    proved require is_final

    within_cap = tx.keeps_rule(
      "extra time is never more than the window's cap",
      all_edits(before, after, (earlier, later) => {
        later.extension == earlier.extension
          or (after.windows.get(later.window) is some(window)
            and later.extension is some(extension)
            and extension.extra_seconds <= window.policy.cap_seconds)
      }),
    )
    proved require within_cap

    keeps_terms = tx.keeps_rule(
      "a filing keeps its window, its size and the time of its declaration",
      all_edits(before, after, (earlier, later) => {
        later.window == earlier.window
          and later.total_bytes == earlier.total_bytes
          and later.declared_at == earlier.declared_at
      }),
    )
    proved require keeps_terms

    // Otherwise a later closing would be a way round the cap.
    follows_window = tx.keeps_rule(
      "a filing's closing moves only to its window's, and only until it has passed",
      all_edits(before, after, (earlier, later) => {
        later.closing == earlier.closing
          or (now < earlier.closing and after.windows.get(later.window)?.closing == later.closing)
      }),
    )
    proved require follows_window

    // main.stet claims that no route or job forgets one either.
    keeps_blocks = tx.keeps_rule(
      "no caller makes the server forget a block that has arrived",
      all_edits(before, after, (earlier, later) => {
        only_arrives(earlier.outstanding, later.outstanding)
          or (user_id == "" and only_loses(earlier, later))
      }),
    )
    proved require keeps_blocks

    starts_with_block = tx.keeps_rule(
      "only a block that arrives starts the pace or makes a filing accepted",
      all_edits(before, after, (earlier, later) => {
        (later.started_at == earlier.started_at and later.accepted_at == earlier.accepted_at)
          or later.outstanding != earlier.outstanding
      }),
    )
    proved require starts_with_block

    accepted_at_last = tx.keeps_rule(
      "a filing is accepted as its last block arrives",
      all_edits(before, after, (earlier, later) => {
        later.outstanding == earlier.outstanding
          or later.accepted_at == now
          or later.outstanding.any(size => size > 0)
      }),
    )
    proved require accepted_at_last

    receipt_rules.enforce(before, after, edit tx)
    staff_rules.enforce(before, after, edit tx)
    tender_rules.enforce_on_bids(before, after, edit tx)
    tender_rules.enforce_on_openings(before, after, edit tx)

    // These would be too slow to check on every change, so they're only proved.
    if not tx.skips_proof {
      proved require deadline_rules.calculates_rightly(before, after, now)
      proved require deadline_rules.reviews_on_news(before, after, now)
      proved require deadline_rules.notes_calendars(before, after, now)
      proved require deadline_rules.late_stays_late(before, after, now)
    }
  }
}

// Whether each block is outstanding as it was, or else has arrived.
fn only_arrives(was: [Size], is_now: [Size]) -> Bool {
  claim if is_now == was { result }

  is_now.size == was.size and every i, size in is_now { size == 0 or size == was[i] }
}

// Whether the filing gains no block, and keeps its pace, though it may wait again for some that it
// had.
fn only_loses(earlier: Filing, later: Filing) -> Bool {
  only_arrives(later.outstanding, earlier.outstanding)
    and later.started_at == earlier.started_at
    and later.accepted_at == earlier.accepted_at
}
