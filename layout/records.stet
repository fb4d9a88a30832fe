// The record that describes a file or a directory.

import ../failure { Error }
import ./features { Generation }
import ./fields { Fields }
import ./pointer { Tree }

pub const max_name_size = 255

const kind_at = 2
const name_size_at = 3
const size_at = 4
const revision_at = 8
const tree_at = 16
const name_at = 25

pub table Kind | code: u8 {
  file         | 1
  directory    | 2
}

pub data Record {
  kind: Kind,
  name: Text,
  size: u32 = 0,  // In bytes for a file, and in blocks for a directory.
  revision: u64 = 0,
  tree: Tree = Tree {},
  fields: Fields = Fields.new(),
}

pub fn is_valid_name(name: Str) -> Bool {
  1 <= name.size <= max_name_size
    and name != "."
    and name != ".."
    and not name.has('/')
    and not name.has(0)
}

// The length of the record that `bytes` begins with.
pub fn length_of(bytes: [u8]) -> Size {
  claim if succeeds { name_at + bytes[name_size_at] <= result <= bytes.size }

  if bytes.size < name_at { fail Error.damaged("a record is cut short") }

  length = Int(bytes.load_le16(0))
  if length < name_at + Int(bytes[name_size_at]) or length > bytes.size {
    fail Error.damaged("a record has the wrong length")
  }

  length
}

// Lets a search compare names without decoding. The record has to have passed `length_of`.
pub fn name_of(bytes: [u8]) -> [u8] { bytes[name_at..name_at + Int(bytes[name_size_at])] }

// Reads the record that `bytes` begins with.
pub fn Record.decode(bytes: [u8]) -> Record {
  claim succeeds or fails :damaged(_)

  length = length_of(bytes)
  name = name_of(bytes).utf8() else fail Error.damaged("a name isn't UTF-8")
  kind = Kind.all.first_where(kind => kind.code == bytes[kind_at])
  Record {
    kind: kind else fail Error.damaged("a record is of no known kind"),
    name,
    size: bytes.load_le32(size_at),
    revision: bytes.load_le64(revision_at),
    tree: Tree.decode(bytes[tree_at..]),
    fields: Fields.decode(bytes[name_at + name.size..length]),
  }
}

pub fn Record.encode(self) -> List<u8> {
  var bytes: List<u8> = [0, 0, @kind.code, u8(@name.size)]
  bytes.put_le32(@size)
  bytes.put_le64(@revision)
  bytes.extend(@tree.encode())
  bytes.extend(@name)
  @fields.encode(edit bytes)
  bytes.store_le16(0, u16(bytes.size))
  bytes
}

// Tells later generations that whatever they worked out from the contents is out of date. It never
// wraps around, since an old revision would then look current again.
pub fn Record.mark_changed(edit self) {
  @revision = @revision.checked_add(1) else fail Error.damaged("a revision is impossibly high")
}

pub spec fn keeps_unknown_fields(generation: Generation, before: Record, after: Record) -> Bool {
  after.fields.unknown_to(generation) == before.fields.unknown_to(generation)
}
