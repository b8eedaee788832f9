// Who may do what. A filing is looked up for a caller, and a declaration is read, in one of these
// ways. main.stet claims that nothing else calls the last three.
// - A route that shows a filing, to its applicant or to staff, calls `to_see` or `to_see_whole`.
//   Only these know of the seal.
// - A route that changes a filing calls `own`, which reads none of the declaration.
// - A transfer looks up one block with `own_block`, once one of those has let its caller through.
// - Startup and the store's rules show nothing to anyone, and call `block_sizes`.
import error
import server/http
import server/private_rows
import server/saved_state { Tx }
import ./declaration { Block, Declaration }
import ./filing { Filing }
import ./state { State }

// A higher role includes the lower ones. Whoever signs up is an applicant.
pub table Role | rank: Int {
  applicant    | 0
  clerk        | 1
  admin        | 2
}

pub type Clerk = http.Staff<Text>

pub fn require_admin(caller: Clerk) {
  if caller.role < Role.admin.rank { fail error.forbidden("only an admin may do that") }
}

// The store gives a change an empty id unless it's made for someone who's signed in.
pub fn has_no_caller(tx: Tx) -> Bool { tx.user_id == "" }

// `tx.role` is from when the request began, and its sender may have been made a clerk since.
pub fn is_by_staff(tx: Tx) -> Bool {
  tx.role >= Role.clerk.rank
    or (tx.members.get(tx.user_id) is some(member) and member.role >= Role.clerk.rank)
}

pub fn require_applicant(tx: Tx) {
  if is_by_staff(tx) { fail error.forbidden("staff may not file") }
}

// Staff may see any filing but another's sealed bid. To anyone else, another's filing gets 404, as
// if it didn't exist. Returns the filing, and what `look` takes from its declaration.
pub fn to_see<R: Owned>(
  state: State,
  by: http.MaybeStaff<Text>,
  id: Str,
  look: pure fn(Declaration) -> R,
) -> (Filing, R) {
  claim if succeeds and by.staff is none {
    state.declarations.row(id)?.owner == by.caller.id and result.0.applicant == by.caller.id
  }

  claim if succeeds {
    result.0 == state.filings.row(id)
      and declaration_of(state, result.0.applicant, id) is some(declared)
      and identical(result.1, look(declared))
  }

  claim if state.filings.row(id) is some(filing)
      and state.declarations.row(id)?.owner == filing.applicant {
    succeeds == may_read(state, by, filing)
  }

  claim if succeeds { may_read(state, by, result.0) }

  filing = error.found(state.filings.get(id))
  if by.staff is not none and by.caller.id != filing.applicant and is_under_seal(state, filing) {
    fail error.forbidden("this bid is sealed", code: "sealed")
  }

  applicant = if by.staff is none { by.caller.id } else { filing.applicant }
  (own(state, applicant, id), error.found(read_declaration(state, applicant, id, look)))
}

// The same, with a copy of all of the declaration. That's too much for a transfer to hold.
pub fn to_see_whole(state: State, by: http.MaybeStaff<Text>, id: Str) -> (Filing, Declaration) {
  to_see(state, by, id, declared => copy declared)
}

pub spec fn may_read(state: State, by: http.MaybeStaff<Text>, filing: Filing) -> Bool {
  if by.caller.id == filing.applicant { return true }
  by.staff is not none
    and if state.windows.row(filing.window) is some(window) and window.is_sealed {
      state.openings.row(filing.window) is not none
        and filing.accepted_at is not none
        and not filing.is_superseded
    }
}

// The opening lifts the seal from standing, accepted bids alone.
fn is_under_seal(state: State, filing: Filing) -> Bool {
  state.is_bid(filing)
    and (not state.is_opened(filing.window) or filing.accepted_at is none or filing.is_superseded)
}

// Fails with 404 unless the filing is this applicant's.
pub fn own(state: State, applicant: Str, id: Str) -> Filing {
  claim if succeeds {
    state.declarations.row(id)?.owner == applicant and result.applicant == applicant
  }

  claim if succeeds { result == state.filings.row(id) }

  // The declaration is the private row, so its owner decides.
  is_own = state.declarations.read(id, stored => stored.owner == applicant) == true
  if not is_own { fail error.not_found() }

  filing = state.filings.get(id) else panic("a filing is saved with its declaration")
  if filing.applicant != applicant { panic("a filing and its declaration have one owner") }
  filing
}

// Returns none unless the filing is this applicant's, and declares a block at that place.
pub fn own_block(state: State, applicant: Str, id: Str, position: Int, index: Int) -> Block? {
  claim if result is some(block) {
    declaration_of(state, applicant, id) is some(declared)
      and declared.has_at(position, index, block)
  }

  try read_declaration(state, applicant, id, declared => declared.block_at(position, index))
}

// Returns none unless the filing is this applicant's. The seal doesn't cover sizes.
pub fn block_sizes(state: State, applicant: Str, id: Str) -> List<Size>? {
  read_declaration(state, applicant, id, declared => declared.block_sizes())
}

// What the claims mean by a filing's declaration. It's none unless the filing is this applicant's.
pub spec fn declaration_of(state: State, applicant: Str, id: Str) -> Declaration? {
  claim (result is not none) == (state.declarations.row(id)?.owner == applicant)

  read_declaration(state, applicant, id, declared => copy declared)
}

// A declaration can take 200 KB, so this lends it to `look` where it's stored.
fn read_declaration<R: Owned>(
  state: State,
  applicant: Str,
  id: Str,
  look: pure fn(Declaration) -> R,
) -> R? {
  try state.declarations.read(
    id,
    stored => some(look(try stored.read(private_rows.read_as(applicant)))),
  )
}
