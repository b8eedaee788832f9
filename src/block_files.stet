// The blocks on disk. Each filing has a folder, with a file for each block that's named by its
// number. Only verified bytes are saved, so saving a block again never changes it.
import io
import ./declaration { Verified }

pub type BlockFiles { root: Path }

pub fn BlockFiles.new(data_folder: Path) -> BlockFiles {
  BlockFiles { root: "{data_folder}/blocks" }
}

// The block survives a power loss once this returns.
pub fn BlockFiles.save(self, filing_id: Str, verified: Verified) {
  io.make_folders("{@root}/{filing_id}")
  io.save("{@root}/{filing_id}/{verified.block.number}", verified.bytes)
}
