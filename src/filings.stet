// The routes for declaring a filing, following its progress and withdrawing it.
import error
import system
import server/http { Created, MaybeStaff, Reply, Request, Response, SignedIn }
import server/private_rows { Private }
import server/saved_state { Tx }
import server/verbs { Verbs }
import ./access
import ./block_files
import ./declaration { Declaration }
import ./filing { Filing }
import ./paging { Page, Wanted }
import ./refusals
import ./riyadh { Instant }
import ./state { database, State }
import ./views { Detail, Summary }

pub fn add_routes(edit router: http.Router<Text>) {
  router.read("GET /filings", list)
  router.read("GET /filings/:id", show)
  router.write("DELETE /filings/:id", withdraw)
  router.with(http.Options { max_body: 1 << 20 }, group => {
    // allow(mass-assignment): the applicant sets every field of a declaration.
    group.write("POST /windows/:id/filings", declare)

    // allow(mass-assignment): the same.
    group.write("POST /filings/:id/replacement", replace_filing)
  })
}

fn list(caller: SignedIn<Text>, request: Request, wanted: Wanted) -> Page<Summary> {
  now = Clock.now().seconds()
  database.read(request, state => {
    own = state.filings.all_with_key(it => it.applicant, caller.id).reversed()
    Page.of(own.page(wanted.from, wanted.limit, (id, filing) => views.summary(id, filing, now)))
  })
}

fn show(caller: MaybeStaff<Text>, request: Request, id: Str) -> Detail {
  now = Clock.now().seconds()
  database.read(request, state => {
    (filing, declaration) = access.to_see_whole(state, caller, id)
    views.detail(state, id, filing, declaration, now)
  })
}

fn declare(
  caller: SignedIn<Text>,
  request: Request,
  id: Str,
  declaration: Declaration,
) -> Response {
  check_names(declaration)
  database.write(request, caller, (state, tx) => {
    access.require_applicant(tx)
    window = error.found(state.windows.get(id))
    refusals.require_not_closed(state, id, window, tx.now.seconds())
    if window.is_sealed and state.count_standing(id, tx.user_id) > 0 {
      fail error.conflict("you already have a bid in this window", code: "already_filed")
    }

    response = add_filing(edit state, edit tx, id, window.closing, declaration)
    check_quota(state, tx.user_id)
    response
  })
}

// Corrects a declaration by starting again. A bid that was accepted is kept, as superseded.
fn replace_filing(
  caller: SignedIn<Text>,
  request: Request,
  id: Str,
  declaration: Declaration,
) -> Response {
  check_names(declaration)
  database.write(request, caller, (state, tx) => {
    access.require_applicant(tx)
    replaced = own_standing(state, tx, id)
    if not state.is_bid(replaced) { require_unfinished(replaced) }
    closing = closing_for_replacement(state, replaced, tx.now.seconds())
      else fail error.conflict("a declaration can't change after closing", code: "closed")

    response = add_filing(edit state, edit tx, replaced.window, closing, declaration)
    if replaced.accepted_at is none {
      remove_filing(edit state, edit tx, id)
    } else {
      state.filings.put(id, replaced.superseded())
    }

    check_quota(state, tx.user_id)
    response
  })
}

// This isn't part of a name's type, because an earlier release saved files called . and ..
fn check_names(declaration: Declaration) {
  for i, file in declaration.files {
    _ = error.check_field("files[{i}].name", system.FileName.of(file.name), "can't be . or ..")
  }
}

// Returns none if it's too late. An unfinished filing's closing has followed its window's, and may
// be later. An accepted one's has stood still, so the window's may be the later.
fn closing_for_replacement(state: State, replaced: Filing, now: Instant) -> Instant? {
  if state.is_opened(replaced.window) { return none }
  latest = max(replaced.closing, state.window_of(replaced).closing)
  match replaced.status(now) {
    :uploading => replaced.closing
    :accepted if now < latest => latest
    else => none
  }
}

fn withdraw(caller: SignedIn<Text>, request: Request, id: Str) -> Response {
  database.write(request, caller, (state, tx) => {
    filing = own_standing(state, tx, id)
    require_unfinished(filing)
    if state.is_bid(filing)
        and filing.status(tx.now.seconds()) is not :uploading
        and not state.is_opened(filing.window) {
      fail error.conflict("a bid can't be withdrawn from closing until the opening", code: "closed")
    }

    remove_filing(edit state, edit tx, id)
    http.empty(204)
  })
}

fn own_standing(state: State, tx: Tx, id: Str) -> Filing {
  filing = access.own(state, tx.user_id, id)
  if filing.is_superseded {
    fail error.conflict("this bid has been replaced", code: "superseded")
  }

  filing
}

fn require_unfinished(filing: Filing) {
  if filing.accepted_at is not none {
    fail error.conflict("an accepted filing is final", code: "accepted")
  }
}

fn remove_filing(edit state: State, edit tx: Tx, id: Str) {
  claim state.filings.row(id) is none
  claim before block_files.remove_later(_, removed) { removed == id }

  state.filings.remove(id)
  state.declarations.remove(id)
  block_files.remove_later(edit tx, id)
}

fn add_filing(
  edit state: State,
  edit tx: Tx,
  window: Str,
  closing: Instant,
  declaration: Declaration,
) -> Response {
  (id, now) = (tx.new_id(), tx.now.seconds())
  filing = Filing(tx.user_id, window, closing, declaration.block_sizes(), now)
  state.filings.insert(id, filing)
  state.declarations.insert(id, Private(tx.user_id, declaration))
  Created(views.detail(state, id, filing, declaration, now)).respond()
}

fn check_quota(state: State, applicant: Str) {
  own = state.filings.all_with_key(it => it.applicant, applicant).values()
  if own.size > 1000
      or own.count(filing => filing.accepted_at is none) > 20
      or own.sum(filing => filing.total_bytes) > 128 << 30 {
    fail error.forbidden(
      "an applicant may have 20 unfinished filings, and 1000 filings or 128 GiB in all",
      code: "over_quota",
    )
  }
}
