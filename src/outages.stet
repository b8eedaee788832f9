// The routes for the record of outages.
import error
import json { Json }
import time
import server/http { Created, Reply, Request, Response, SignedIn }
import server/verbs { Verbs }
import ./access { Clerk }
import ./calendar { Label }
import ./deadlines
import ./paging { Page, Wanted }
import ./riyadh
import ./spans { Span }
import ./state { database, Outage }

pub fn add_routes(edit router: http.Router<Text>) {
  router.read("GET /outages", list)
  router.with(deadlines.review_limits, group => group.write("POST /outages", record))
  router.write("DELETE /outages/:id", retract)
}

// Far more than any real outage, but it catches a mistyped year.
const longest_outage = 24h * 90

data NewOutage is Json { start: time.Timestamp, end: time.Timestamp, reason: Label }
data OutageView is Json { id: Text, start: Text, end: Text, reason: Text }

fn view(id: Str, outage: Outage) -> OutageView {
  (start, end) = (riyadh.text(outage.span.start), riyadh.text(outage.span.end))
  OutageView { id, start, end, reason: outage.reason }
}

fn list(_: SignedIn<Text>, request: Request, wanted: Wanted) -> Page<OutageView> {
  database.read(request, state => {
    Page.of(state.outages.all().reversed().page(wanted.from, wanted.limit, view))
  })
}

fn record(caller: Clerk, request: Request, new: NewOutage) -> Response {
  (start, end) = (new.start.moment(), new.end.moment())
  error.check(
    1s <= end - start <= longest_outage,
    "an outage lasts from a second to 90 days",
    code: "bad_outage",
  )

  span = Span { start: start.seconds(), end: end.seconds() }
  database.write(request, caller, (state, tx) => {
    id = tx.new_id()
    outage = Outage { span, reason: new.reason, recorded_by: tx.user_id }
    state.outages.insert(id, outage)
    deadlines.credit_outage(edit state, span, tx.now.seconds())
    Created(view(id, outage)).respond()
  })
}

// Removes a record that was made by mistake. Deadlines that it has earned stand.
fn retract(caller: Clerk, request: Request, id: Str) -> Response {
  database.write(request, caller, (state, _) => {
    if not state.outages.has(id) { fail error.not_found() }
    state.outages.remove(id)
    http.empty(204)
  })
}
