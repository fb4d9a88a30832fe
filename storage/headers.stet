// The volume's header. Writing it is what makes a change happen.

import crc
import ../device { Card, block_size }
import ../failure { Error }
import ../layout/features { Flags, Generation, can_understand }
import ../layout/records { Record }
import ./blocks

pub const header_copies = 2
const min_blocks = 16
const max_blocks = 1 << 29  // 2 TiB, for which `page_sides` has enough bits.

const magic = "HYTTE-FS"
const sequence_at = 8
const flags_at = 16
const block_count_at = 28
const used_blocks_at = 32
const directory_blocks_at = 36
const search_from_at = 40
const started_pages_at = 44
const spare_at = 48
const root_at = 128
const page_sides_at = 1984

pub data Header {
  sequence: u64 = 0,
  flags: Flags,
  block_count: u32,
  used_blocks: u32 = 0,
  directory_blocks: u32 = 0,
  search_from: u32 = 0,
  started_pages: u32 = 0,
  spare: List<u8> = List.filled(root_at - spare_at, u8(0)),
  root: Record = Record { kind: :directory, name: "" },
  page_sides: List<u8> = List.filled(blocks.seal_at - page_sides_at, u8(0)),
} where spare.size == root_at - spare_at, page_sides.size == blocks.seal_at - page_sides_at

// A copy lags if the last change was interrupted, or if it has decayed.
pub data Found { header: Header, lagging_copy: Size? }

// A change needs both copies, since one that can't be read may be the newer.
pub fn read_for_change(generation: Generation) -> Found {
  claim if succeeds { can_understand(generation, result.header.flags) }
  claim if succeeds {
    last Card.read(0, copies) returned :done
      and copy_that_counts(copies) is some(block)
      and holds(block, result.header)
  }

  claim if fails :refused {
    last Card.read(0, copies) returned :done
      and copy_that_counts(copies) is some(block)
      and not can_understand(generation, flags_in(block))
  }

  copies = both_copies()
  Found { header: header_that_counts(generation, copies), lagging_copy: lagging_copy_in(copies) }
}

// A question makes do with one copy, if the card can't read the other.
pub fn read_for_question(generation: Generation) -> Header {
  claim if succeeds { can_understand(generation, result.flags) }
  claim if succeeds {
    last at_least_one_copy returned copies
      and copy_that_counts(copies) is some(block)
      and holds(block, result)
  }

  claim if fails :refused {
    last at_least_one_copy returned copies
      and copy_that_counts(copies) is some(block)
      and not can_understand(generation, flags_in(block))
  }

  header_that_counts(generation, at_least_one_copy())
}

// Fails unless this generation may read the volume.
fn header_that_counts(generation: Generation, copies: [u8]) -> Header {
  bytes = newest_intact(copies) else fail Error.not_formatted

  // The flags come first, since a feature that this driver lacks may lay the rest out differently.
  flags = decode_flags(bytes)
  if flags.access_for(generation) is :refused { fail Error.refused }

  header = decode(bytes, flags)
  if not (min_blocks <= header.block_count <= min(max_blocks, blocks.count_on_card())) {
    fail Error.damaged("the volume doesn't fit the card")
  }

  header
}

fn lagging_copy_in(copies: [u8]) -> Size? {
  first = copies[..block_size]
  if first == copies[block_size..] { return none }
  if newest_intact(copies) == first { 1 } else { 0 }
}

// Has to come before a change, which may overwrite blocks that the lagging copy leads to.
pub fn Found.mend(self) {
  claim before Card.write(_, block) { is_header(block) and holds(block, @header) }
  claim before Card.write(number, _) { number == @lagging_copy and Card.flush returned :done }
  claim if succeeds { blocks.is_flushed() }

  block = @lagging_copy else return
  blocks.flush()  // If the last flush failed, the good copy may only be in the card's cache.
  blocks.write(block, @header.encode())
  blocks.flush()
}

// One copy is safely on the card before the other is touched, so a power cut tears one at most.
pub fn write(header: Header) {
  claim before Card.write(_, block) { is_header(block) and holds(block, header) }
  claim before Card.write(_, _) { blocks.is_flushed() }
  claim if succeeds { blocks.is_flushed() }
  claim if succeeds {
    Card.write(0, _) returned :done and Card.write(1, _) returned :done
  }

  bytes = header.encode()
  for block in 0..header_copies {
    blocks.write(block, bytes)
    blocks.flush()
  }
}

// Never replaces a volume, since an old device would otherwise wipe any that it can't read.
pub fn format(flags: Flags) {
  claim before Card.write(_, _) { card_has_no_volume() }

  block_count = blocks.count_on_card()
  if not (min_blocks <= block_count <= max_blocks) { fail Error.unsupported_card_size }
  if newest_intact(both_copies()) is not none { fail Error.already_formatted }

  write(Header { flags, block_count: u32(block_count) })
}

fn both_copies() -> List<u8> {
  if blocks.count_on_card() < header_copies { fail Error.not_formatted }
  blocks.read(0, header_copies)
}

// Has zeros in place of a copy that the card can't read.
fn at_least_one_copy() -> List<u8> {
  claim if succeeds {
    (last Card.read(0, copies) returned :done and copies == result)
      or (result.size == 8192 and is_as_read(0, result[..4096]) and is_as_read(1, result[4096..]))
  }

  both_copies() catch :card_failed {
    copies = read_or_zeros(0) + read_or_zeros(1)

    // The copy that couldn't be read may be intact, so this doesn't show that there's no volume.
    if newest_intact(copies) is none { fail Error.card_failed }
    copies
  }
}

fn read_or_zeros(block: Size) -> List<u8> {
  blocks.read(block, 1) catch :card_failed { blocks.zeros(1) }
}

fn newest_intact(copies: [u8]) -> [u8]? {
  claim if copies.size == 8192 { result == copy_that_counts(copies) }

  first = copies[..block_size]
  second = copies[block_size..]
  match (is_intact(first), is_intact(second)) {
    (true, true) if second.load_le64(sequence_at) > first.load_le64(sequence_at) => second
    (true, _) => first
    (false, true) => second
    (false, false) => none
  }
}

fn is_intact(bytes: [u8]) -> Bool { bytes.starts_with(magic) and blocks.is_sealed(bytes) }

fn decode_flags(bytes: [u8]) -> Flags {
  Flags {
    optional: bytes.load_le32(flags_at),
    needed_to_write: bytes.load_le32(flags_at + 4),
    needed_to_read: bytes.load_le32(flags_at + 8),
  }
}

fn decode(bytes: [u8], flags: Flags) -> Header {
  claim succeeds or fails :damaged(_)

  root = Record.decode(bytes[root_at..page_sides_at])
  if root.kind is not :directory { fail Error.damaged("the root isn't a directory") }

  Header {
    sequence: bytes.load_le64(sequence_at),
    flags,
    block_count: bytes.load_le32(block_count_at),
    used_blocks: bytes.load_le32(used_blocks_at),
    directory_blocks: bytes.load_le32(directory_blocks_at),
    search_from: bytes.load_le32(search_from_at),
    started_pages: bytes.load_le32(started_pages_at),
    spare: bytes[spare_at..root_at],
    root,
    page_sides: bytes[page_sides_at..blocks.seal_at],
  }
}

fn Header.encode(self) -> List<u8> {
  claim is_header(result) and holds(result, self)

  var bytes = blocks.zeros(1)
  root = @root.encode()
  bytes[root_at..page_sides_at][..root.size].copy_from(root)
  bytes[page_sides_at..blocks.seal_at].copy_from(@page_sides)
  bytes.store_le64(sequence_at, @sequence)
  bytes.store_le32(block_count_at, @block_count)
  bytes.store_le32(used_blocks_at, @used_blocks)
  bytes.store_le32(directory_blocks_at, @directory_blocks)
  bytes.store_le32(search_from_at, @search_from)
  bytes.store_le32(started_pages_at, @started_pages)
  bytes.store_le32(flags_at, @flags.optional)
  bytes.store_le32(flags_at + 4, @flags.needed_to_write)
  bytes.store_le32(flags_at + 8, @flags.needed_to_read)
  bytes[spare_at..root_at].copy_from(@spare)
  bytes[..sequence_at].copy_from(magic)
  blocks.seal(edit bytes)
  bytes
}

// The rest is FORMAT.md's account of the header. It shares no offset or helper with the code.

// The last thing that was read from the card was both headers, and neither was intact.
pub spec fn card_has_no_volume() -> Bool {
  last Card.read(0, copies) returned :done
    and copies.size == 8192
    and not is_header(copies[..4096])
    and not is_header(copies[4096..])
}

// These are the card's own bytes, or else it didn't give that block back, and they're no header.
spec fn is_as_read(number: Size, block: [u8]) -> Bool {
  (any Card.read(first, bytes) returned :done { first == number and bytes == block })
    or (Card.read(number, _) called
      and Card.read(number, _) never returned :done
      and not is_header(block))
}

pub spec fn copy_that_counts(copies: [u8]) -> [u8]? {
  if copies.size != 8192 { return none }

  (first, second) = (copies[..4096], copies[4096..])
  if not is_header(first) {
    return if is_header(second) { second } else { none }
  }

  if is_header(second) and second.load_le64(8) > first.load_le64(8) { second } else { first }
}

spec fn is_header(block: [u8]) -> Bool {
  block.size == 4096
    and block[..8] == "HYTTE-FS"
    and block.load_le32(4092) == crc.crc32c(0, block[..4092])
}

pub spec fn flags_in(block: [u8]) -> Flags {
  require block.size == 4096

  Flags {
    optional: block.load_le32(16),
    needed_to_write: block.load_le32(20),
    needed_to_read: block.load_le32(24),
  }
}

spec fn holds(block: [u8], header: Header) -> Bool {
  block.size == 4096
    and block.load_le64(8) == header.sequence
    and flags_in(block) == header.flags
    and block[48..128] == header.spare
    and header.root.encoding().is_prefix_of(block[128..1984])
}
