// The routes for filing windows.
import error
import json { Json }
import server/http { Created, Reply, Request, Response, SignedIn }
import server/verbs { Verbs }
import ./access { Clerk }
import ./calendar { Date, Label }
import ./extra_time { Policy }
import ./paging { Page, Wanted }
import ./riyadh
import ./state { database, State }
import ./window { Window }

pub fn add_routes(edit router: http.Router<Text>) {
  router.read("GET /windows", list)
  router.read("GET /windows/:id", show)

  // allow(mass-assignment): the admin sets every field of a policy.
  router.write("POST /windows", create)
  router.write("PATCH /windows/:id", correct)
}

data NewWindow is Json { title: Label, due_on: Date, policy: Policy, sealed: Bool = false }

data Correction is Json { title: Label }

data WindowView {
  id: Text,
  title: Text,
  due_on: Date,
  policy: Policy,
  closing: Text,
  sealed: Bool,
  opened_at: Text?,
}

WindowView is Json { writes_null = true }

fn view(state: State, id: Str, window: Window) -> WindowView {
  Window { title, due_on, policy, closing, is_sealed, .. } = window
  opened_at = state.openings.read(id, opening => riyadh.text(opening.opened_at))
  WindowView {
    id,
    title,
    due_on,
    policy,
    closing: riyadh.text(closing),
    sealed: is_sealed,
    opened_at,
  }
}

fn list(_: SignedIn<Text>, request: Request, wanted: Wanted) -> Page<WindowView> {
  database.read(request, state => {
    rows = state.windows.all().reversed()
    Page.of(rows.page(wanted.from, wanted.limit, (id, window) => view(state, id, window)))
  })
}

fn show(_: SignedIn<Text>, request: Request, id: Str) -> WindowView {
  database.read(request, state => view(state, id, error.found(state.windows.get(id))))
}

fn create(caller: Clerk, request: Request, new: NewWindow) -> Response {
  access.require_admin(caller)
  database.write(request, caller, (state, tx) => {
    NewWindow { title, due_on, policy, sealed } = new
    closing = state.calendar().closing_for(due_on)
    window = Window { title, due_on, policy, closing, is_sealed: sealed }
    if not window.is_open(tx.now.seconds()) {
      fail error.conflict("that day's closing time has passed", code: "closed")
    }

    id = tx.new_id()
    state.windows.insert(id, window)
    Created(view(state, id, window)).respond()
  })
}

fn correct(caller: Clerk, request: Request, id: Str, correction: Correction) -> Response {
  access.require_admin(caller)
  database.write(request, caller, (state, _) => {
    var window = error.found(state.windows.get(id))
    window.retitle(correction.title)
    state.windows.put(id, window)
    http.json_of(200, view(state, id, window))
  })
}
