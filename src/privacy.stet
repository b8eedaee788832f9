// Proves that looking up a filing by its id says nothing of anyone else's. Nothing calls this code.
import error
import server/http
import ./access
import ./declaration { Declaration }
import ./filing { Filing }
import ./state { State }

type Outcome = own(Filing) | seen(Filing, Declaration) | refused(error.Error)

// Every route that takes a filing's id begins with one of these two.
fn look_up(state: State, by: http.MaybeStaff<Text>, id: Str, is_to_change: Bool) -> Outcome {
  {
    if is_to_change { return :own(access.own(state, by.caller.id, id)) }
    (filing, declaration) = access.to_see_whole(state, by, id)
    Outcome.seen(filing, declaration)
  } catch refusal {
    :refused(refusal)
  }
}

// Someone who isn't staff gets the same answer or refusal whether or not another's filing exists.
pub fn hides_other_filings(
  edit state: State,
  by: http.MaybeStaff<Text>,
  asked_id: Str,
  is_to_change: Bool,
  hidden_id: Str,
) -> ProofOnly<Bool> fails nothing {
  claim result

  if by.staff is not none or state.declarations.get(hidden_id)?.owner == by.caller.id {
    return proof_only(true)
  }

  before = look_up(state, by, asked_id, is_to_change)
  state.filings.remove(hidden_id)
  state.declarations.remove(hidden_id)
  proof_only(identical(before, look_up(state, by, asked_id, is_to_change)))
}
