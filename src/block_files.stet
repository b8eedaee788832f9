// The blocks on disk. Each filing has a folder, with a file for each block that's named by its
// number. Only verified bytes are saved, so saving a block again never changes it.
//
// A client may be slow, so while it's waited for, no file is open and little of a block is in
// memory.
import codec
import error
import io
import settings
import sha256
import tasks
import server/jobs { Queue }
import server/saved_state { Tx }
import ./accepted_file { AcceptedFile }
import ./declaration { Block, Verified, Verifier }
import ./state { database }

pub type BlockFiles { root: Path }

// The root is made here because `make_folders` doesn't sync a parent that's already there.
pub fn BlockFiles.open(data_folder: Path) -> BlockFiles {
  root: Path = "{data_folder}/blocks"
  io.make_folders(root)
  io.remove_tree("{root}/drafts")
  BlockFiles { root }
}

// A file for a block that's on its way. Any that a crash leaves are removed at the next start.
unique type Draft { path: Path } cleanup discard(path)

fn discard(path: Path) {
  io.remove(path, durable: false) catch e { Log.line("couldn't remove a draft: {e}") }
}

// A draft that has been found to hold the declared block.
pub unique type CheckedDraft { pub readonly verified: Verified, draft: Draft }

const piece_bytes = 16 << 10

// Writes `source` to a draft, and returns none unless it's that block. It reads to the end even if
// the disk fails.
pub fn BlockFiles.draft_and_check(
  self,
  block: Block,
  source: fn() -> List<u8>? fails error.Error,
) -> CheckedDraft? {
  claim if succeeds and result is some(checked) { checked.verified.block == block }
  claim if succeeds {
    last verify(path, block) returned verified
      and verified == result?.verified
      and (result is none or result?.draft.path == path)
  }

  draft = Draft { path: "{@root}/drafts/{codec.hex(Random.bytes(16))}" }
  var size = 0, has_ended = false
  while not has_ended {
    var piece = List<u8>()
    while piece.size < piece_bytes and source() is some(chunk) { piece.append(chunk) }
    has_ended = piece.size < piece_bytes
    {
      if size == 0 { io.make_folders("{@root}/drafts", durable: false) }
      file = io.open_to_write(draft.path, durable: false)
      file.write_at(size, piece)
      file.close()
    } catch e {
      while not has_ended { has_ended = source() is none }
      fail e
    }

    size += piece.size
  }

  CheckedDraft { verified: try verify(draft.path, block), draft }
}

pub fn BlockFiles.make_folder(self, filing_id: Str) { io.make_folders("{@root}/{filing_id}") }

// The block survives a power loss once this returns. It fails if the filing has no folder.
pub fn BlockFiles.save(self, filing_id: Str, checked: CheckedDraft) {
  claim before io.rename(from, _, _) { from == checked.draft.path and io.sync(from) returned _ }
  claim if succeeds { io.rename returned _ }
  claim after io.rename(_, to, _) returned _ { fails or io.sync_parent(to) returned _ }

  // A durable rename would keep three files open at once, and a crowd could then run out of them.
  path: Path = "{@root}/{filing_id}/{checked.verified.block.number}"
  io.sync(checked.draft.path)
  io.rename(checked.draft.path, path, durable: false)
  io.sync_parent(path)
}

// Whether a block of that size is saved under that number. It doesn't read the block.
pub fn BlockFiles.has(self, filing_id: Str, number: Size, size: Size) -> Bool {
  io.stat("{@root}/{filing_id}/{number}")?.size == size
}

// Returns none unless the file holds exactly that block.
fn verify(path: Path, block: Block) -> Verified? {
  claim never uses files except [files.read]
  claim if succeeds and result is some(verified) { verified.block == block }
  claim every contents: List<u8> {
    if succeeds and io.holds(path.display(), contents) {
      (result is not none)
        == (contents.size == block.size and sha256.sha256_of(contents) == block.checksum.digest)
    }
  }

  stored = io.open(path)
  var buffer = List.filled(64 << 10, u8(0)), at = 0, verifier = Verifier(block)
  loop {
    invariant every contents: List<u8> {
      if io.holds(path.display(), contents) {
        at <= contents.size and verifier.seen == contents[..at]
      }
    }

    count = stored.read_at(at, edit buffer)
    if count == 0 { return verifier.finish() }
    verifier.add(buffer[..count])
    at += count
    _ = tasks.yield_now()  // Otherwise a flood of large blocks would keep others' attempts waiting.
  }
}

// Passes on a block's bytes from `first` up to `upto`. It fails first if the disk has damaged any.
pub fn BlockFiles.send(
  self,
  file: AcceptedFile,
  index: Int,
  first: Size,
  upto: Size,
  add: fn([u8]) fails error.Error,
) {
  claim before io.File.read_exact(stored, _, _) {
    any verify(path, block) returned some(_) {
      path.display() == stored.name
        and any AcceptedFile.block(of, _, at) returned declared {
          of.filing_id == file.filing_id and at == index and block == declared
        }
    }
  }

  (filing_id, block) = (file.filing_id, file.block(database.state(), index))
  path: Path = "{@root}/{filing_id}/{block.number}"
  damaged = error.other("block {block.number} of filing {filing_id} is damaged")
  if verify(path, block) is none { fail damaged }
  for at in first..upto by 64 << 10 {
    piece = io.open(path).read_exact(at, min(upto - at, 64 << 10)) else fail damaged
    add(piece)
  }
}

pub fn BlockFiles.remove(self, filing_id: Str) { io.remove_tree("{@root}/{filing_id}") }

// Each job holds the id of a withdrawn filing, whose blocks are to be removed.
data Removals {}
Removals is jobs.Queue { name = "block_removals" }

pub fn remove_later(edit tx: Tx, filing_id: Str) {
  Removals {}.add(edit tx, copy tx.user_id, filing_id)
}

pub fn run_removals() {
  Removals {}.run_calls(
    database,
    :one_peer,
    job => settings.Given<BlockFiles>.get().remove(job.value) catch e { fail e.error() },
  )
}
