// What an applicant says that they'll send, and the test that a block is what they said.
import codec
import json { Json }
import sha256 { Sha256 }

pub const max_block_bytes = 8 << 20
pub const max_blocks = 4096

pub type BlockSize = Int where 64 << 10 <= it <= max_block_bytes
pub type FileSize = Int where 1 <= it <= max_blocks * max_block_bytes

// It's sent and saved in hex. Checksums are most of what the server keeps in memory, and as text
// they'd leave too little for the transfers.
pub data Checksum { digest: [u8; 32] }

pub Checksum is Shown, FromText {
  misfit = "must be a SHA-256 in lower-case hex"

  fn text(self) -> Text { codec.hex(@digest) }

  fn read(text: Str) -> Checksum? {
    claim if result is some(checksum) { codec.hex(checksum.digest) == text }

    bytes = try codec.from_hex(text)
    var digest: [u8; 32] = [0; 32]
    if bytes.size != digest.size { return none }
    for i, byte in bytes { digest[i] = byte }
    if codec.hex(digest) == text { Checksum { digest } } else { none }
  }
}

fn is_file_name(name: Str) -> Bool {
  1 <= name.size <= 255 and name.bytes.all(c => c >= ' ' and c != 0x7f and c != '/' and c != '\\')
}

pub type FileName = Text
  where is_file_name(it), "must have 1 to 255 bytes, with no slash or control character"

// `blocks` has the checksum of each block in turn. Only a file's last block may be short.
pub data File { name: FileName, size: FileSize, blocks: List<Checksum> }

fn are_within_limits(files: [File]) -> Bool {
  1 <= files.size <= 100
    and files.all(file => file.blocks.size <= max_blocks)
    and files.sum(file => file.blocks.size) <= max_blocks
    and Set.of(files.map(file => file.name)).size == files.size
}

pub type Files = List<File>
  where are_within_limits(it),
    "must be 1 to 100 files with different names, and at most 4096 blocks in all"

pub data Declaration { block_size: BlockSize, files: Files }
  where files.all(file => file.blocks.size == file.size.ceil_div(block_size)),
    "must have one checksum for each block of each file"

pub Declaration is Json

// `number` counts from 0 through all of a declaration's files.
pub data Block { number: Size, size: Size, checksum: Checksum }

// How many blocks come before the file at that position.
pub spec fn Declaration.blocks_before(self, position: Int) -> Int {
  require 0 <= position <= @files.size

  @files[..position].sum(file => file.blocks.size)
}

// How many of a file's bytes are in its block at that index.
spec fn size_at(file: File, index: Int, block_size: Int) -> Int {
  min((index + 1) * block_size, file.size) - index * block_size
}

// Whether that's the block which was declared at this index of the file at this position.
pub spec fn Declaration.has_at(self, position: Int, index: Int, block: Block) -> Bool {
  0 <= position < @files.size
    and 0 <= index < @files[position].blocks.size
    and block.number == @blocks_before(position) + index
    and block.size == size_at(@files[position], index, @block_size)
    and block.checksum == @files[position].blocks[index]
}

// The blocks of the file at that position, or none if there's no such file.
pub fn Declaration.blocks_of(self, position: Int) -> List<Block>? {
  claim (result is not none) == (0 <= position < @files.size)
  claim if result is some(blocks) {
    blocks.size == @files[position].blocks.size
      and every index, block in blocks { @has_at(position, index, block) and block.size > 0 }
  }

  file = try @files.get(position)
  first = @first_number(position)
  List.filled_by(file.blocks.size, index => @block_in(file, first, index))
}

// Returns none if there's no such file, or it has no such block.
pub fn Declaration.block_at(self, position: Int, index: Int) -> Block? {
  claim (result is not none)
    == (0 <= position < @files.size and 0 <= index < @files[position].blocks.size)
  claim if result is some(block) { @has_at(position, index, block) and block.size > 0 }

  file = try @files.get(position)
  if index < 0 or index >= file.blocks.size { return none }
  @block_in(file, @first_number(position), index)
}

// The number of the first block of the file at that position.
inline fn Declaration.first_number(self, position: Int) -> Int {
  @files[..position].sum(earlier => earlier.blocks.size)
}

// The block at that index of a file whose first block has the number `first`.
inline fn Declaration.block_in(self, file: File, first: Int, index: Int) -> Block {
  size = min(file.size - index * @block_size, @block_size)
  Block { number: first + index, size, checksum: file.blocks[index] }
}

// No two places share a number, so one block can't stand in for another, in a filing or on disk.
pub proof fn numbers_are_distinct(declaration: Declaration, earlier: Int, index: Int, later: Int) {
  require 0 <= earlier < later <= declaration.files.size
  require index < declaration.files[earlier].blocks.size
  claim declaration.blocks_before(earlier) + index < declaration.blocks_before(later)
}

// The size of every block, by its number.
pub fn Declaration.block_sizes(self) -> List<Size> {
  claim result.size == @blocks_before(@files.size) and every size in result { size > 0 }
  claim every position, file in @files {
    every index in 0..file.blocks.size {
      result.get(@blocks_before(position) + index) is some(size)
        and size == size_at(file, index, @block_size)
    }
  }

  claim result.sum() == @files.sum(file => file.size)

  var sizes = List<Size>()
  for position in 0..@files.size {
    blocks = @blocks_of(position) else panic("that file is in the list")
    proof sizes_add_up(@files[position], @block_size, blocks.map(block => block.size))
    sizes.append(blocks.map(block => block.size))
  }

  sizes
}

proof fn sizes_add_up(file: File, block_size: Int, sizes: [Size]) {
  require every index, size in sizes { size == size_at(file, index, block_size) and size > 0 }
  require block_size > 0
  claim sizes.sum() == min(sizes.size * block_size, file.size)
  decreases sizes.size

  if sizes.size > 0 { sizes_add_up(file, block_size, sizes[..sizes.size - 1]) }
}

// Shows that all of a block's bytes were seen, and are the declared ones. Only a Verifier makes
// one.
pub check Verified { pub readonly block: Block }

// Checks a block's bytes as they pass, without keeping them.
pub type Verifier {
  pub readonly block: Block,
  pub readonly seen: ProofOnly<List<u8>> = proof_only([]),
  size: Size = 0,
  hash: Sha256 = Sha256.new(),
}
  claim @size == @seen.size and @hash.has_input(@seen)

pub fn Verifier.new(take block: Block) -> Verifier { Verifier { block } }

pub fn Verifier.add(edit self, bytes: [u8]) {
  claim @seen == old @seen + bytes and @block == old @block

  @size += bytes.size
  @hash.add(bytes)
  @seen = proof_only(@seen + bytes)
}

pub fn Verifier.finish(self) -> Verified? {
  claim (result is not none)
    == (@seen.size == @block.size and sha256.sha256_of(@seen) == @block.checksum.digest)
  claim if result is some(verified) { verified.block == @block }

  if @size != @block.size or @hash.digest() != @block.checksum.digest { return none }
  Verified { block: @block }
}
