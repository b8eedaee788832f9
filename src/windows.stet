// The routes for filing windows.
import error
import json { Json }
import server/http { Created, Reply, Request, Response, SignedIn }
import server/verbs { Verbs }
import ./access { Clerk }
import ./calendar { Date, Label, longest_delay }
import ./deadlines
import ./extra_time { Policy }
import ./paging { Page, Wanted }
import ./refusals
import ./riyadh { Instant }
import ./state { database, State }
import ./window { Window }

pub fn add_routes(edit router: http.Router<Text>) {
  router.read("GET /windows", list)
  router.read("GET /windows/:id", show)

  // allow(mass-assignment): the admin sets every field of a policy.
  router.write("POST /windows", create)
  router.with(deadlines.review_limits, group => group.write("PATCH /windows/:id", correct))
}

data NewWindow is Json { title: Label, due_on: Date, policy: Policy, sealed: Bool = false }

data Correction { title: Label?, due_on: Date? }
  where title is not none or due_on is not none, "must have a title or a due date"

Correction is Json { null_is_none = false }

data WindowView {
  id: Text,
  title: Text,
  due_on: Date,
  policy: Policy,
  closing: Text,
  sealed: Bool,
  opened_at: Text?,
}

WindowView is Json { writes_null = true }

fn view(state: State, id: Str, window: Window) -> WindowView {
  Window { title, due_on, policy, closing, is_sealed, .. } = window
  opened_at = state.openings.read(id, opening => riyadh.text(opening.opened_at))
  WindowView {
    id,
    title,
    due_on,
    policy,
    closing: riyadh.text(closing),
    sealed: is_sealed,
    opened_at,
  }
}

fn list(_: SignedIn<Text>, request: Request, wanted: Wanted) -> Page<WindowView> {
  database.read(request, state => {
    rows = state.windows.all().reversed()
    Page.of(rows.page(wanted.from, wanted.limit, (id, window) => view(state, id, window)))
  })
}

fn show(_: SignedIn<Text>, request: Request, id: Str) -> WindowView {
  database.read(request, state => view(state, id, error.found(state.windows.get(id))))
}

fn create(caller: Clerk, request: Request, new: NewWindow) -> Response {
  access.require_admin(caller)
  database.write(request, caller, (state, tx) => {
    NewWindow { title, due_on, policy, sealed } = new
    closing = closing_to_come(state, due_on, tx.now.seconds())
    window = Window { title, due_on, policy, closing, is_sealed: sealed }
    id = tx.new_id()
    state.windows.insert(id, window)
    Created(view(state, id, window)).respond()
  })
}

fn correct(caller: Clerk, request: Request, id: Str, correction: Correction) -> Response {
  access.require_admin(caller)
  database.write(request, caller, (state, tx) => {
    var window = error.found(state.windows.get(id))
    if correction.due_on is some(due_on) {
      now = tx.now.seconds()
      refusals.require_not_closed(state, id, window, now)
      closing = closing_to_come(state, due_on, now)
      if due_on.day_number() - window.due_on.day_number() > longest_delay {
        fail error.conflict("a due date can move at most 60 days later at a time", code: "too_far")
      }

      if due_on != window.due_on {
        window = Window { ..window, due_on, closing }
        deadlines.postpone_filings(edit state, id, closing, now)
      }
    }

    if correction.title is some(title) { window.retitle(title) }
    state.windows.put(id, window)
    http.json_of(200, view(state, id, window))
  })
}

fn closing_to_come(state: State, due_on: Date, now: Instant) -> Instant {
  closing = state.calendar().closing_for(due_on)
  if now >= closing {
    fail error.conflict("that day's closing time has passed", code: "closed")
  }

  closing
}
