// A file that may be downloaded. Blocks can only be read from one, and only `find` makes one, so
// keep other functions out of this module.
import error
import server/http
import ./access
import ./declaration { Block }
import ./receipts
import ./state { State }

pub type AcceptedFile {
  pub readonly filing_id: Text,
  pub readonly name: Text,
  pub readonly size: Int,
  pub readonly block_size: Int,
  pub readonly blocks: List<Block>,
}

pub fn AcceptedFile.find(
  state: State,
  by: http.MaybeStaff<Text>,
  id: Str,
  position: Int,
) -> AcceptedFile {
  claim if succeeds {
    result.filing_id == id
      and state.filings.row(id) is some(filing)
      and filing.accepted_at is not none
      and (by.staff is not none or by.caller.id == filing.applicant)
      and access.may_read(state, by, filing)
      and access.declaration_of(state, filing.applicant, id) is some(declared)
      and result.blocks.size == declared.files.get(position)?.blocks.size
      and every index, block in result.blocks { declared.has_at(position, index, block) }
  }

  (filing, declaration) = access.to_see(state, by, id)
  blocks = error.found(declaration.blocks_of(position))
  if filing.accepted_at is none { fail receipts.not_accepted() }

  (name, size) = (declaration.files[position].name, declaration.files[position].size)
  AcceptedFile { filing_id: id, name, size, block_size: declaration.block_size, blocks }
}
