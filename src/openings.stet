// The routes for the opening of a sealed window, which ends its tender and lets staff read the
// bids.
import error
import json { Json }
import server/http { Created, Reply, Request, Response }
import server/members { Members }
import server/private_rows
import server/verbs { Verbs }
import ./access { Clerk }
import ./deadlines
import ./riyadh { Instant }
import ./rules/tender_rules { are_all_over, is_over, lists_standing, stands_in }
import ./state { database, OpenedBid, Opening, Outcome, State }
import ./views

pub fn add_routes(edit router: http.Router<Text>) {
  // So a record can't show a file's name or a checksum.
  claim never uses private_rows.read_as except [State.rules]

  router.read("GET /windows/:id/opening", show)
  router.with(deadlines.review_limits, group => group.write("POST /windows/:id/opening", open))
}

data OpeningView is Json { opened_at: Text, opened_by: Text, bids: List<OpenedBid> }

fn view(opening: Opening) -> OpeningView {
  Opening { opened_at, opened_by, bids } = opening
  OpeningView { opened_at: riyadh.text(opened_at), opened_by, bids }
}

fn show(_: Clerk, request: Request, id: Str) -> OpeningView {
  database.read(request, state => view(error.found(state.openings.get(id))))
}

fn open(caller: Clerk, request: Request, id: Str) -> Response {
  access.require_admin(caller)
  database.write(request, caller, (state, tx) => {
    window = error.found(state.windows.get(id))
    if not window.is_sealed {
      fail error.conflict("this window isn't sealed", code: "not_sealed")
    }

    if state.openings.get(id) is some(opening) { return http.json_of(200, view(opening)) }

    now = tx.now.seconds()
    if window.is_open(now) { fail still_open() }
    bids = final_bids(state, tx.members, id, now)
    opened_by = tx.members.get(tx.user_id)?.name else panic("an account is never removed")
    opening = Opening { opened_at: now, opened_by, bids }
    state.openings.insert(id, opening)
    Created(view(opening)).respond()
  })
}

fn still_open() -> error.Error {
  error.conflict("a bid can still be made, replaced or finished", code: "still_open")
}

// The standing bids of a window that has closed, in the register's order. It fails while any of
// them can still be replaced or finished.
fn final_bids(state: State, accounts: Members, window: Text, now: Instant) -> List<OpenedBid> {
  claim succeeds == are_all_over(state, window, now)
  claim if succeeds { lists_standing(result, state, window) }

  ids = standing_ids(state, window)
  var bids = List<OpenedBid>()
  for done, id in ids {
    invariant bids.size == done
    invariant every i in 0..done {
      bids[i].id == ids[i]
        and state.filings.row(ids[i]) is some(earlier)
        and is_over(earlier, now)
        and (bids[i].status is :accepted) == (earlier.accepted_at is not none)
    }

    bid = state.filings.get(id) else panic("a row in an index is there")
    status: Outcome = match bid.status(now) {
      :accepted if now >= bid.closing => :accepted
      :late => :late
      else => fail still_open()
    }

    bids.push(OpenedBid { id, applicant: views.applicant_name(accounts, bid), status })
  }

  bids
}

fn standing_ids(state: State, window: Text) -> List<Text> {
  claim every id in result {
    state.filings.row(id) is some(bid) and stands_in(bid, window)
  }

  claim every id: Text {
    if state.filings.row(id) is some(bid) and stands_in(bid, window) { result.has(id) }
  }

  state.filings.all_by(it => it.standing).under(window).keys().sorted()
}
