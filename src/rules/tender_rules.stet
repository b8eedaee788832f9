// What every change has to do about tenders, beyond the rules in state.stet. `State.rules` has
// these proved for every route and job, and none of them runs.
import ../filing { Filing }
import ../riyadh { Instant }
import ../state { OpenedBid, State }

// A window is opened only once nobody can replace or finish a bid, and its record is of those bids.
pub spec fn records_rightly(before: State, after: State, now: Instant) -> Bool {
  every window: Text {
    if before.openings.row(window) is none and after.openings.row(window) is some(opening) {
      are_all_over(after, window, now) and lists_standing(opening.bids, after, window)
    }
  }
}

// Each standing bid is accepted and past its closing, or else has run out of its extra time.
pub spec fn are_all_over(state: State, window: Text, now: Instant) -> Bool {
  every id: Text {
    if state.filings.row(id) is some(bid) and stands_in(bid, window) { is_over(bid, now) }
  }
}

pub spec fn is_over(bid: Filing, now: Instant) -> Bool {
  now >= bid.closing
    and (bid.accepted_at is not none or (bid.extension is some(given) and now >= given.deadline))
}

// The list has each of the window's standing bids, and no other, with whether it was accepted.
pub spec fn lists_standing(bids: [OpenedBid], state: State, window: Text) -> Bool {
  (every listed in bids {
    state.filings.row(listed.id) is some(bid)
      and stands_in(bid, window)
      and (listed.status is :accepted) == (bid.accepted_at is not none)
  })
    and every id: Text {
      if state.filings.row(id) is some(bid) and stands_in(bid, window) {
        any listed in bids { listed.id == id }
      }
    }
}

pub spec fn stands_in(bid: Filing, window: Text) -> Bool {
  bid.window == window and not bid.is_superseded
}

// The harm, from the other bidders' side. Once a bid and its window have both closed, its applicant
// can't take it back or swap it for another before the opening.
pub spec fn binds_after_closing(before: State, after: State, now: Instant) -> Bool {
  every id: Text {
    if before.filings.row(id) is some(bid)
        and before.windows.row(bid.window) is some(window)
        and window.is_sealed
        and now >= max(bid.closing, window.closing)
        and before.openings.row(bid.window) is none {
      after.filings.row(id) is some(later)
        and later.is_superseded == bid.is_superseded
        and later.closing == bid.closing
        and after.windows.row(bid.window)?.closing == window.closing
    }
  }
}

// The routes and the rule against a second bid both rest on this count.
pub proof fn counts_standing(state: State, window: Text, applicant: Text) {
  claim (state.count_standing(window, applicant) > 0) == any id: Text {
    state.filings.row(id) is some(bid) and stands_in(bid, window) and bid.applicant == applicant
  }
}
