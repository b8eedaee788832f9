import ./samples { block_of, block_size, checksum, checksum_of, declaration_json, verify }

fn declared(sizes: [Int]) -> Declaration { json.decode<Declaration>(declaration_json(sizes)) }

test "blocks are numbered through all the files, and only a file's last is short" {
  declaration = declared([block_size + 1, block_size, 5])
  expect declaration.block_sizes() == [block_size, 1, block_size, 5]
  expect declaration.blocks_of(2)
    == [Block { number: 3, size: 5, checksum: checksum_of(block_of(2, 0, 5)) }]
  expect declaration.blocks_of(each(-1, 3)) is none
}

test "a block needs the declared checksum and the declared size" {
  abc = json.decode<Checksum>(`"ba7816bf8f01cfea414140de5dae2223b00361a396177a9cb410ff61f20015ad"`)
  expect verify(Block { number: 0, size: 3, checksum: abc }, "abc") is not none
  expect verify(Block { number: 0, size: 3, checksum: abc }, "abd") is none
  expect verify(Block { number: 0, size: 4, checksum: abc }, "abc") is none
}

test "every checksum in lower-case hex is read, and is written as it came" (digest: [u8; 32]) {
  text = json.quote(codec.hex(digest))
  expect json.encode(json.decode<Checksum>(text)) == text
}

test "a declaration that doesn't add up is refused" {
  (good, bad) = each(
    (`"size":5`, `"size":0`),
    (`"size":5`, `"size":65537`),
    (`"block_size":65536`, `"block_size":0`),
    ("file-1", "file-0"),
    ("file-1", "../file"),
    ("file-1", `a\nb`),
    (`"blocks":["`, `"blocks":["0`),
    (`"blocks":["`, `"blocks":["00`),
    (checksum(block_of(0, 0, 5)), checksum(block_of(0, 0, 5)).upper_ascii()),
  )

  expect json.decode<Declaration>(declaration_json([5, 6]).replace(good, bad)) fails e
    and "{e}".contains("must")
}

test "a declaration that an earlier release saved may have a file called . or .." {
  name = each(".", "..")
  expect json.decode<Declaration>(declaration_json([5]).replace("file-0", name)).files[0].name
    == name
}

test "a declaration has from 1 to 100 files" {
  expect declared(List.filled(100, 1)).files.size == 100
  expect declared(List.filled(each(0, 101), 1)) fails json.Error { path: "files", .. }
}
