// A slow, plain reader of a whole card, written from FORMAT.md. It shares no code with the drivers,
// and expects every rule of the format to hold.

import crc
import xxh
import hytte/device { Card }
import ./contents { Contents }

// `foreign_fields` are those that none of the three generations knows. If one owns a tree, its
// value is followed by the tree's data.
pub data Item {
  is_directory: Bool = false,
  contents: Contents = Contents {},
  foreign_fields: List<(u16, List<u8>)> = [],
  part: Part? = none,
}

// Leaves out where the fields' trees are, which is all that tells a copy from its original.
pub fn Item.without_pointers(self) -> Item {
  var item = self
  for edit field in item.foreign_fields {
    if field.0 >= 0x8000 { field.1[..8].fill(0) }
  }

  item
}

// What a part's note says. `file` stands for the file that it came from.
pub data Part { file: List<u8>, name: Text, position: Int, count: Int, is_changed: Bool = false }

data RawRecord {
  kind: u8,
  name: Text,
  size: Int,
  revision: u64,
  tree: List<u8>,
  fields: List<(u16, List<u8>)>,
}

type Audit {
  header: List<u8>,
  items: Map<Text, Item> = Map(),
  used: Set<Int> = Set(),
  directory_blocks: Int = 0,
}

// Returns everything on the card by its path, such as "/a/b". The root's is "". `lost` has the
// blocks that should be marked as in use though nothing leads to them.
pub fn audit(lost: [Int] = []) -> Map<Text, Item> {
  intact =
    [0, 1].map(n => block(n)).filter(bytes => bytes.starts_with("HYTTE-FS") and is_sealed(bytes))
  header = intact.max_by(bytes => bytes.load_le64(8)) else panic("no header is intact")

  var state = Audit { header, used: Set.of(lost) }
  state.visit("", parse_record(header[128..]))
  state.check_bitmap()
  expect header.load_le32(32) == state.used.size
  expect header.load_le32(36) == state.directory_blocks
  state.items
}

fn block(number: Size) -> List<u8> {
  var bytes = List.filled(4096, u8(0))
  expect Card.read(number, edit bytes) is :done
  bytes
}

fn is_sealed(bytes: [u8]) -> Bool { crc.crc32c(0, bytes[..4092]) == bytes.load_le32(4092) }

fn bit(bytes: [u8], at: Int) -> Int { Int((bytes[at / 8] >> (at % 8)) & 1) }

fn parse_record(bytes: [u8]) -> RawRecord {
  name_end = 25 + Int(bytes[3])
  var rest = bytes[name_end..bytes.load_le16(0)], fields = List<(u16, List<u8>)>()
  while not rest.is_empty() {
    end = 4 + Int(rest.load_le16(2))
    fields.push((rest.load_le16(0), copy rest[4..end]))
    rest = rest[end..]
  }

  RawRecord {
    kind: bytes[2],
    name: bytes[25..name_end].utf8() else panic("a name isn't UTF-8"),
    size: bytes.load_le32(4),
    revision: bytes.load_le64(8),
    tree: bytes[16..25],
    fields,
  }
}

fn RawRecord.field(self, tag: u16) -> List<u8>? { @fields.first_where(field => field.0 == tag)?.1 }

fn RawRecord.part(self) -> Part? {
  note = try @field(0x0004)
  Part {
    file: note[..12],
    name: note[32..].utf8() else panic("a name isn't UTF-8"),
    position: note.load_le32(20),
    count: Int(note.load_le64(12)).ceil_div(1 << 30),
    is_changed: note.load_le64(24) != @revision,
  }
}

fn Audit.visit(edit self, path: Str, record: RawRecord) {
  expect not @items.has(path)

  var item = Item { is_directory: record.kind == 2, part: record.part() }
  if item.is_directory { @visit_directory(path, record) } else { item.contents = @contents(record) }
  for (tag, value) in record.fields {
    if tag is 0x0001 | 0x0002 | 0x0004 | 0x8001 { continue }
    owned: List<u8> = if tag >= 0x8000 { @leaves(value).values().join([]) } else { [] }
    item.foreign_fields.push((tag, value + owned))
  }

  @items[path] = item
}

fn Audit.visit_directory(edit self, path: Str, record: RawRecord) {
  used_before = @used.size
  leaves = @leaves(record.tree)
  @directory_blocks += @used.size - used_before
  expect leaves.keys() == List.filled_by(record.size, number => number)

  var leads = List<(u32, Int)>()
  for number, bytes in leaves {
    var rest = bytes[2..2 + Int(bytes.load_le16(0))]
    expect not rest.is_empty()
    while not rest.is_empty() {
      child = parse_record(rest)
      @visit("{path}/{child.name}", child)
      leads.push((xxh.xxh32(child.name), number + 1))
      rest = rest[rest.load_le16(0)..]
    }
  }

  if record.field(0x8001) is some(field) { @check_index(field, record.revision, leads) }
}

// An index that looks current has to lead to every name, and hold nothing else.
fn Audit.check_index(edit self, field: [u8], revision: u64, leads: [(u32, Int)]) {
  expect bit(@header[16..], 0) == 1 and field.load_le64(9) <= revision
  table = @leaves(field).values().join([])
  if field.load_le64(9) != revision { return }

  cells = table.chunks(8).map(cell => (cell.load_le32(0), Int(cell.load_le32(4))))
  expect cells.size == (1 << Int(field[21])) and field.load_le32(17) == leads.size
  expect cells.count(cell => cell.1 != 0) == leads.size
  for lead in leads {
    var at = lead.0 % cells.size
    while cells[at] != lead {
      expect cells[at].1 != 0
      at = (at + 1) % cells.size
    }
  }
}

fn Audit.contents(edit self, record: RawRecord) -> Contents {
  var size = record.size
  expect (size == 0xffff_ffff) == (record.field(0x0001) is not none)
  if record.field(0x0001) is some(wide_size) {
    size = Int(wide_size.load_le64(0))
    expect bit(@header[20..], 0) == 1 and size >= 0xffff_ffff
  }

  if record.field(0x0002) is some(data) {
    expect bit(@header[24..], 0) == 1 and data.size == size and record.tree.load_le32(0) == 0
    return Contents.of(data)
  }

  var contents = Contents { size }
  for number, bytes in @leaves(record.tree) {
    start = number * 4096
    count = min(size - start, 4096)
    expect count > 0 and bytes[count..] == List.filled(4096 - count, u8(0))
    contents.write(start, bytes[..count])
  }

  contents
}

// A tree's blocks of data, by their positions.
fn Audit.leaves(edit self, tree: [u8]) -> Map<Int, List<u8>> {
  var leaves = Map<Int, List<u8>>()
  @collect(tree[..8], tree[8], 0, edit leaves)
  leaves
}

fn Audit.collect(
  edit self,
  pointer: [u8],
  height: Int,
  position: Int,
  edit leaves: Map<Int, List<u8>>,
) {
  number = Int(pointer.load_le32(0))
  if number == 0 { return }

  bytes = block(number)
  expect crc.crc32c(0, bytes) == pointer.load_le32(4) and not @used.has(number)
  @used.add(number)
  if height == 0 {
    leaves[position] = bytes
  } else {
    for slot in 0..512 {
      @collect(bytes[slot * 8..], height - 1, position * 512 + slot, edit leaves)
    }
  }
}

// The bitmap has to show exactly the blocks that were reached.
fn Audit.check_bitmap(self) {
  first_block = 2 + 2 * Int(@header.load_le32(28)).ceil_div(32736)
  var marked = Set<Int>()
  for page in 0..Int(@header.load_le32(44)) {
    bits = block(2 + 2 * page + bit(@header[1984..], page))
    expect is_sealed(bits)
    for word in 0..1023 {
      if bits.load_le32(word * 4) == 0 { continue }
      for at in word * 32..word * 32 + 32 {
        if bit(bits, at) == 1 { marked.add(first_block + page * 32736 + at) }
      }
    }
  }

  expect marked == @used
}
