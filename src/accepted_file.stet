// A file that may be downloaded. Blocks can only be read from one, and only `find` makes one, so
// keep other functions out of this module. A download holds one while it waits for its client, so
// it has no list of blocks.
import error
import server/http
import ./access
import ./declaration { Block }
import ./refusals
import ./state { State }

pub type AcceptedFile {
  pub readonly filing_id: Text,
  pub readonly name: Text,
  pub readonly size: Int,
  pub readonly block_size: Int,
  applicant: Text,
  position: Int,
}

pub fn AcceptedFile.block(self, state: State, index: Int) -> Block {
  claim access.declaration_of(state, @applicant, @filing_id) is some(declared)
    and declared.has_at(@position, index, result)

  access.own_block(state, @applicant, @filing_id, @position, index)
    else panic("an accepted filing is kept, and a range is within its file")
}

pub fn AcceptedFile.find(
  state: State,
  by: http.MaybeStaff<Text>,
  id: Str,
  position: Int,
) -> AcceptedFile {
  claim if succeeds {
    result.filing_id == id
      and state.filings.row(id) is some(filing)
      and filing.accepted_at is not none
      and (by.staff is not none or by.caller.id == filing.applicant)
      and access.may_read(state, by, filing)
      and result.applicant == filing.applicant
      and result.position == position
      and access.declaration_of(state, filing.applicant, id) is some(declared)
      and result.size == declared.files.get(position)?.size
      and result.block_size == declared.block_size
  }

  (filing, found) = access.to_see(state, by, id, declared => {
    declared.files.get(position).map(file => (copy file.name, file.size, declared.block_size))
  })

  (name, size, block_size) = error.found(found)
  if filing.accepted_at is none { fail refusals.not_accepted() }

  AcceptedFile { filing_id: id, name, size, block_size, applicant: filing.applicant, position }
}
