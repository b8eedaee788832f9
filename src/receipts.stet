// The routes for accepted filings: each one's receipt, and the clerks' list of them.
import error
import json { Json }
import server/http { MaybeStaff, Request }
import server/saved_state
import server/verbs { Verbs }
import ./access { Clerk }
import ./calculation { Calculation }
import ./declaration { Declaration }
import ./paging { Page, Wanted }
import ./refusals
import ./riyadh
import ./state { snapshot }
import ./views

pub fn add_routes(edit router: http.Router<Text>) {
  router.read("GET /filings/:id/receipt", show)
  router.read("GET /windows/:id/accepted", list)
}

data Receipt {
  id: Text,
  applicant: Text,
  window: Text,
  window_title: Text,
  declared_at: Text,
  closing: Text,
  deadline: Text,
  accepted_at: Text,
  calculation: Calculation?,  // null if the filing was complete before closing
  declaration: Declaration,
}

Receipt is Json { writes_null = true }

data Accepted is Json { id: Text, applicant: Text, accepted_at: Text, total_bytes: Size }

fn show(caller: MaybeStaff<Text>, request: Request, id: Str) -> Receipt {
  (saved, accounts) = snapshot()
  saved_state.read(request, saved, state => {
    (filing, declaration) = access.to_see_whole(state, caller, id)
    accepted_at = filing.accepted_at else fail refusals.not_accepted()
    window = state.window_of(filing)
    Receipt {
      id,
      applicant: views.applicant_name(accounts, filing),
      window: filing.window,
      window_title: filing.receipt_title(window),
      declared_at: riyadh.text(filing.declared_at),
      closing: riyadh.text(filing.closing),
      deadline: riyadh.text(filing.deadline()),
      accepted_at: riyadh.text(accepted_at),
      calculation: views.calculation_of(filing, window.policy),
      declaration,
    }
  })
}

// In the order that they were accepted.
fn list(_: Clerk, request: Request, id: Str, wanted: Wanted) -> Page<Accepted> {
  (saved, accounts) = snapshot()
  saved_state.read(request, saved, state => {
    if not state.windows.has(id) { fail error.not_found() }
    rows = state.filings.all_by(it => it.accepted).under(id)
    Page.of(rows.page(wanted.from, wanted.limit, (filing_id, filing) => Accepted {
      id: filing_id,
      applicant: views.applicant_name(accounts, filing),
      accepted_at: riyadh.text(try filing.accepted_at),
      total_bytes: filing.total_bytes,
    }))
  })
}
