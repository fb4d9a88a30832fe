import ../device { MemoryCard }

with Card = MemoryCard.new(16)

test "a card is formatted once" {
  expect read_for_change(:first) fails :not_formatted
  format(Flags { optional: 6 })
  expect read_for_change(:first) == Found {
    header: Header { flags: Flags { optional: 6 }, block_count: 16 },
    lagging_copy: none,
  }

  expect format(Flags {}) fails :already_formatted
}

test "a card of an unsupported size isn't formatted" {
  with Card = MemoryCard.new(each(0, 15, max_blocks + 1)) {
    expect format(Flags {}) fails :unsupported_card_size
    expect read_for_change(:third) fails :not_formatted
  }
}

test "every part of a header reads back" {
  var header = Header {
    sequence: 1,
    flags: Flags { optional: 2, needed_to_write: 3, needed_to_read: 1 },
    block_count: 16,
    used_blocks: 4,
    directory_blocks: 5,
    search_from: 6,
    started_pages: 7,
  }

  header.spare.fill(8)
  header.page_sides.fill(9)
  write(header)
  expect read_for_change(:third).header == header
}

test "the newer copy counts, unless it's torn" {
  format(Flags {})
  block = each(0, 1)
  var newer = Header { sequence: 1, flags: Flags {}, block_count: 16 }.encode()
  blocks.write(block, newer)
  expect read_for_change(:first).header.sequence == 1
    and read_for_change(:first).lagging_copy == 1 - block

  newer[3000] ^= 1
  blocks.write(block, newer)
  expect read_for_change(:first).header.sequence == 0

  read_for_change(:first).mend()
  expect read_for_change(:first).header.sequence == 0
    and read_for_change(:first).lagging_copy is none
}

test "a header with a new layout is refused, and isn't mistaken for damage or a blank card" {
  var bytes = Header { flags: Flags { needed_to_read: 2 }, block_count: 16 }.encode()
  bytes[block_count_at..].fill(0xff)
  blocks.seal(edit bytes)
  blocks.write(0, bytes)
  expect read_for_change(:third) fails :refused
  expect format(Flags {}) fails :already_formatted
}

test "a header is laid out as FORMAT.md says" {
  var header = Header {
    sequence: 1,
    flags: Flags { optional: 2, needed_to_write: 3, needed_to_read: 4 },
    block_count: 5,
    used_blocks: 6,
    directory_blocks: 7,
    search_from: 8,
    started_pages: 9,
  }

  header.spare.fill(10)
  header.page_sides.fill(11)
  bytes = header.encode()
  expect bytes.starts_with("HYTTE-FS") and bytes.load_le64(8) == 1
  expect bytes[16..48].chunks(4).map(word => word.load_le32(0)) == [2, 3, 4, 5, 6, 7, 8, 9]
  expect bytes[48..128] == header.spare and bytes[1984..4092] == header.page_sides
  expect bytes[128..1984] == concat([[25, 0, 2], List.filled(1853, u8(0))])
}

test "the root has to be a directory" {
  write(Header { flags: Flags {}, block_count: 16, root: Record { kind: :file, name: "" } })
  expect read_for_change(:first) fails :damaged("the root isn't a directory")
}
