// What every change has to do about tenders: their bids, and their openings.
import server/saved_state { Tx }
import ../access { Role }
import ../filing { Filing }
import ../riyadh { Instant }
import ../state { OpenedBid, State }
import ./filing_changes { all_new, all_removed, all_superseded }

pub inline fn enforce_on_bids(before: State, after: State, edit tx: Tx) {
  one_each = tx.keeps_rule(
    "nobody gets a second standing bid in a window",
    all_new(before, after, (_, filing) => {
      not after.is_bid(filing)
        or after.count_standing(filing.window, filing.applicant)
          <= max(before.count_standing(filing.window, filing.applicant), 1)
    }),
  )
  proved require one_each

  now = tx.now.seconds()
  stays_after_closing = tx.keeps_rule(
    "a bid can't be withdrawn from its closing until the opening",
    all_removed(before, after, filing => {
      not before.is_bid(filing) or now < filing.closing or before.is_opened(filing.window)
    }),
  )
  proved require stays_after_closing

  user_id = copy tx.user_id
  superseded_in_time = tx.keeps_rule(
    "only an accepted bid is superseded, by its applicant's next, before its or its window's closing",
    all_superseded(before, after, bid => {
      before.windows.get(bid.window) is some(window)
        and window.is_sealed
        and bid.accepted_at is not none
        and bid.applicant == user_id
        and now < max(bid.closing, window.closing)
        and after.count_standing(bid.window, user_id) == before.count_standing(bid.window, user_id)
    }),
  )
  proved require superseded_in_time

  // This would be too slow to check on every change, so it's only proved.
  if not tx.skips_proof {
    proved require binds_after_closing(before, after, now)
  }
}

// The harm, from the other bidders' side. Once a bid and its window have both closed, its applicant
// can't take it back or swap it for another before the opening.
spec fn binds_after_closing(before: State, after: State, now: Instant) -> Bool {
  every id: Text {
    if before.filings.row(id) is some(bid)
        and before.windows.row(bid.window) is some(window)
        and window.is_sealed
        and now >= max(bid.closing, window.closing)
        and before.openings.row(bid.window) is none {
      after.filings.row(id) is some(later)
        and later.is_superseded == bid.is_superseded
        and later.closing == bid.closing
        and after.windows.row(bid.window)?.closing == window.closing
    }
  }
}

pub inline fn enforce_on_openings(before: State, after: State, edit tx: Tx) {
  is_admin = tx.role >= Role.admin.rank
  tx.guard_rule(
    "only an admin holds an opening",
    after.openings.all_changes(before.openings, (_, _, _) => is_admin),
  )

  keeps_records = tx.keeps_rule(
    "the record of an opening never changes",
    after.openings.all_old_rows(before.openings, _ => false),
  )
  proved require keeps_records

  now = tx.now.seconds()
  follows_closing = tx.keeps_rule(
    "only a sealed window has an opening, and only once it has closed",
    after.openings.all_changes(before.openings, (id, _, opening) => {
      after.windows.get(id) is some(window)
        and window.is_sealed
        and window.closing <= now
        and opening?.opened_at == now
    }),
  )
  proved require follows_closing

  // This doesn't ask the clock, which may have been set back.
  ends_tender = tx.keeps_rule(
    "from the opening on, no bid is made or changed",
    after.filings.all_changes(before.filings, (_, _, is_now) => match is_now {
      some(filing) => not after.is_opened(filing.window)
      none => true
    }),
  )
  proved require ends_tender

  keeps_due_date = tx.keeps_rule(
    "from the opening on, a window keeps its due date",
    after.windows.all_changes(before.windows, (id, was, is_now) => {
      was is none or not before.is_opened(id) or was?.due_on == is_now?.due_on
    }),
  )
  proved require keeps_due_date

  // This would be too slow to check on every change, so it's only proved.
  if not tx.skips_proof {
    proved require records_rightly(before, after, now)
  }
}

// A window is opened only once nobody can replace or finish a bid, and its record is of those bids.
spec fn records_rightly(before: State, after: State, now: Instant) -> Bool {
  every window: Text {
    if before.openings.row(window) is none and after.openings.row(window) is some(opening) {
      are_all_over(after, window, now) and lists_standing(opening.bids, after, window)
    }
  }
}

// Each standing bid is accepted and past its closing, or else has run out of its extra time.
pub spec fn are_all_over(state: State, window: Text, now: Instant) -> Bool {
  every id: Text {
    if state.filings.row(id) is some(bid) and stands_in(bid, window) { is_over(bid, now) }
  }
}

pub spec fn is_over(bid: Filing, now: Instant) -> Bool {
  now >= bid.closing
    and (bid.accepted_at is not none or (bid.extension is some(given) and now >= given.deadline))
}

// The list has each of the window's standing bids, and no other, with whether it was accepted.
pub spec fn lists_standing(bids: [OpenedBid], state: State, window: Text) -> Bool {
  (every listed in bids {
    state.filings.row(listed.id) is some(bid)
      and stands_in(bid, window)
      and (listed.status is :accepted) == (bid.accepted_at is not none)
  })
    and every id: Text {
      if state.filings.row(id) is some(bid) and stands_in(bid, window) {
        any listed in bids { listed.id == id }
      }
    }
}

pub spec fn stands_in(bid: Filing, window: Text) -> Bool {
  bid.window == window and not bid.is_superseded
}

// The routes and the rule against a second bid both rest on this count.
pub proof fn counts_standing(state: State, window: Text, applicant: Text) {
  claim (state.count_standing(window, applicant) > 0) == any id: Text {
    state.filings.row(id) is some(bid) and stands_in(bid, window) and bid.applicant == applicant
  }
}
