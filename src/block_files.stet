// The blocks on disk. Each filing has a folder, with a file for each block that's named by its
// number. Only verified bytes are saved, so saving a block again never changes it.
import codec
import error
import io
import settings
import sha256
import server/jobs { Queue }
import server/saved_state { Tx }
import ./accepted_file { AcceptedFile }
import ./declaration { Verified }
import ./state { database }

pub type BlockFiles { root: Path }

// The root is made here because `make_folders` doesn't sync a parent that's already there.
pub fn BlockFiles.open(data_folder: Path) -> BlockFiles {
  root: Path = "{data_folder}/blocks"
  io.make_folders(root)
  BlockFiles { root }
}

// The block survives a power loss once this returns.
pub fn BlockFiles.save(self, filing_id: Str, verified: Verified) {
  io.make_folders("{@root}/{filing_id}")
  io.save("{@root}/{filing_id}/{verified.block.number}", verified.bytes)
}

// Fails rather than return a block that the disk has damaged.
pub fn BlockFiles.load(self, file: AcceptedFile, index: Int) -> List<u8> {
  claim if succeeds {
    result.size == file.blocks[index].size
      and codec.hex(sha256.sha256(result)) == file.blocks[index].checksum
  }

  (filing_id, block) = (file.filing_id, file.blocks[index])
  bytes = io.read("{@root}/{filing_id}/{block.number}", block.size)
  if block.verify(bytes) is none {
    fail error.other("block {block.number} of filing {filing_id} is damaged")
  }

  bytes
}

pub fn BlockFiles.remove(self, filing_id: Str) { io.remove_tree("{@root}/{filing_id}") }

// Each job holds the id of a withdrawn filing, whose blocks are to be removed.
data Removals {}
Removals is jobs.Queue { name = "block_removals" }

pub fn remove_later(edit tx: Tx, filing_id: Str) {
  Removals {}.add(edit tx, copy tx.user_id, filing_id)
}

pub fn run_removals() {
  Removals {}.run_calls(
    database,
    :one_peer,
    job => settings.Given<BlockFiles>.get().remove(job.value) catch e { fail e.error() },
  )
}
