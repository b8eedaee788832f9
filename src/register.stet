// The staff's list of who has filed in a window, and how far each filing has come.
import error
import json { Json }
import server/http { Request }
import server/private_rows
import server/saved_state
import server/verbs { Verbs }
import ./access { Clerk }
import ./calculation { Calculation }
import ./filing { Status }
import ./paging { Page, Wanted }
import ./riyadh
import ./state { snapshot }
import ./views

pub fn add_routes(edit router: http.Router<Text>) { router.read("GET /windows/:id/filings", list) }

data Entry {
  id: Text,
  applicant: Text,
  status: Status,
  closing: Text,
  deadline: Text,
  calculation: Calculation?,
}

Entry is Json { writes_null = true }

// In the order that they were declared, which is that of their ids.
fn list(_: Clerk, request: Request, id: Str, wanted: Wanted) -> Page<Entry> {
  // So it can't show a file's name or a checksum.
  claim never uses private_rows.read_as

  now = Clock.now().seconds()
  (saved, accounts) = snapshot()
  saved_state.read(request, saved, state => {
    window = error.found(state.windows.get(id))
    rows = state.filings.all_with_key(it => it.window, id)
    Page.of(rows.page(wanted.from, wanted.limit, (filing_id, filing) => Entry {
      id: filing_id,
      applicant: views.applicant_name(accounts, filing),
      status: filing.status(now),
      closing: riyadh.text(filing.closing),
      deadline: riyadh.text(filing.deadline()),
      calculation: views.calculation_of(filing, window.policy),
    }))
  })
}
