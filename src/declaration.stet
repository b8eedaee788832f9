// What an applicant says that they'll send, and the test that a block is what they said.
import codec
import json { Json }
import sha256

pub const max_block_bytes = 8 << 20
pub const max_blocks = 4096

pub type BlockSize = Int where 64 << 10 <= it <= max_block_bytes
pub type FileSize = Int where 1 <= it <= max_blocks * max_block_bytes

pub type Checksum = Text
  where it.size == 64 and it.bytes.all(c => c is '0'..='9' | 'a'..='f'),
    "must be a SHA-256 in lower-case hex"

fn is_file_name(name: Str) -> Bool {
  1 <= name.size <= 255 and name.bytes.all(c => c >= ' ' and c != 0x7f and c != '/' and c != '\\')
}

pub type FileName = Text
  where is_file_name(it), "must have 1 to 255 bytes, with no slash or control character"

// `blocks` has the checksum of each block in turn. Only a file's last block may be short.
pub data File { name: FileName, size: FileSize, blocks: List<Checksum> }

fn are_within_limits(files: [File]) -> Bool {
  1 <= files.size <= 100
    and files.all(file => file.blocks.size <= max_blocks)
    and files.sum(file => file.blocks.size) <= max_blocks
    and Set.of(files.map(file => file.name)).size == files.size
}

pub type Files = List<File>
  where are_within_limits(it),
    "must be 1 to 100 files with different names, and at most 4096 blocks in all"

pub data Declaration { block_size: BlockSize, files: Files }
  where files.all(file => file.blocks.size == file.size.ceil_div(block_size)),
    "must have one checksum for each block of each file"

pub Declaration is Json

// `number` counts from 0 through all of a declaration's files.
pub data Block { number: Size, size: Size, checksum: Checksum }

// The blocks of the file at that position, or none if there's no such file.
pub fn Declaration.blocks_of(self, position: Int) -> List<Block>? {
  file = try @files.get(position)
  first = @files[..position].sum(earlier => earlier.blocks.size)
  List.filled_by(file.blocks.size, i => {
    size = min(file.size - i * @block_size, @block_size)
    Block { number: first + i, size, checksum: file.blocks[i] }
  })
}

// The size of every block, by its number.
pub fn Declaration.block_sizes(self) -> List<Size> {
  var sizes = List<Size>()
  for position in 0..@files.size {
    for block in @blocks_of(position) else panic("that file is in the list") {
      sizes.push(block.size)
    }
  }

  sizes
}

// Bytes that are known to be the declared block. Only `verify` makes one.
pub check Verified { pub readonly block: Block, pub readonly bytes: [u8] }

pub fn Block.verify(self, bytes: [u8]) -> Verified? {
  claim (result is not none)
    == (bytes.size == @size and codec.hex(sha256.sha256(bytes)) == @checksum)
  claim if result is some(verified) { verified.block == self and verified.bytes == bytes }

  if bytes.size != @size or codec.hex(sha256.sha256(bytes)) != @checksum { return none }
  Verified { block: self, bytes }
}
