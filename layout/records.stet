// The record that describes a file or a directory.

import ../failure { Error }
import ./features { Generation }
import ./fields { ApplicationTag, Fields, two_bytes }
import ./pointer { Tree }

pub const max_name_size = 255

const kind_at = 2
const name_size_at = 3
const size_at = 4
const revision_at = 8
const tree_at = 16
const name_at = 25

// Of a record in a directory, which has to have a name.
pub const min_length = name_at + 1

pub table Kind | code: u8 {
  file         | 1
  directory    | 2
}

pub data Record {
  kind: Kind,
  name: Text,
  size: u32 = 0,  // In bytes for a file, and in blocks for a directory.
  revision: u64 = 0,
  tree: Tree = Tree {},
  fields: Fields = Fields.new(),
}

pub fn is_valid_name(name: Str) -> Bool {
  1 <= name.size <= max_name_size
    and name != "."
    and name != ".."
    and not name.has('/')
    and not name.has(0)
}

// The length of the record that `bytes` begins with.
pub fn length_of(bytes: [u8]) -> Size {
  claim if succeeds { name_at + bytes[name_size_at] <= result <= bytes.size }
  claim if succeeds { result == bytes.load_le16(0) }

  if bytes.size < name_at { fail Error.damaged("a record is cut short") }

  length = Int(bytes.load_le16(0))
  if length < name_at + Int(bytes[name_size_at]) or length > bytes.size {
    fail Error.damaged("a record has the wrong length")
  }

  length
}

// Lets a search compare names without decoding. The record has to have passed `length_of`.
pub fn name_of(bytes: [u8]) -> [u8] { bytes[name_at..name_at + Int(bytes[name_size_at])] }

// Reads the record that `bytes` begins with.
pub fn Record.decode(bytes: [u8]) -> Record {
  // With the claim on `encode`, this says that what's read is written back byte for byte.
  claim if succeeds { result.encoding() == bytes[..length_of(bytes)] }
  claim succeeds or fails :damaged(_)

  length = length_of(bytes)
  name = name_of(bytes).utf8() else fail Error.damaged("a name isn't UTF-8")
  kind = Kind.all.first_where(kind => kind.code == bytes[kind_at])
  Record {
    kind: kind else fail Error.damaged("a record is of no known kind"),
    name,
    size: bytes.load_le32(size_at),
    revision: bytes.load_le64(revision_at),
    tree: Tree.decode(bytes[tree_at..]),
    fields: Fields.decode(bytes[name_at + name.size..length]),
  }
}

pub fn Record.encode(self) -> List<u8> {
  claim result == @encoding()

  var bytes: List<u8> = [0, 0, @kind.code, u8(@name.size)]
  bytes.put_le32(@size)
  bytes.put_le64(@revision)
  bytes.extend(@tree.encode())
  bytes.extend(@name)
  @fields.encode(edit bytes)
  bytes.store_le16(0, u16(bytes.size))
  bytes
}

// The record's bytes, as FORMAT.md lays them out.
pub spec fn Record.encoding(self) -> [u8] {
  opaque

  rest = @name.bytes + fields.encoding(@fields.all)
  two_bytes(25 + rest.size)
    + [if @kind is :file { 1 } else { 2 }, u8.wrap(@name.size)]
    + @size.le_bytes()
    + @revision.le_bytes()
    + @tree.root.block.le_bytes()
    + @tree.root.checksum.le_bytes()
    + [u8(@tree.height)]
    + rest
}

// Whatever follows it in its block, a record that's written is never read as any other.
pub proof fn reads_back(record: Record, bytes: [u8]) {
  require record.encoding().is_prefix_of(bytes)
  require record.name.size <= 255 and record.encoding().size <= 0xffff
  claim if Record.decode(bytes) returns found { found == record }

  if Record.decode(bytes) returns found {
    unfold record.encoding()
    unfold found.encoding()
    prove found.encoding() == record.encoding()
    prove found.name.size == record.name.size
    prove fields.encoding(found.fields.all) == fields.encoding(record.fields.all)
    fields.encoding_is_unambiguous(found.fields.all, record.fields.all)
  }
}

// Tells later generations that whatever they worked out from the contents is out of date. It never
// wraps around, since an old revision would then look current again.
pub fn Record.mark_changed(edit self) {
  @revision = @revision.checked_add(1) else fail Error.damaged("a revision is impossibly high")
}

pub spec fn keeps_unknown_fields(generation: Generation, before: Record, after: Record) -> Bool {
  after.fields.unknown_to(generation) == before.fields.unknown_to(generation)
}

pub spec fn keeps_other_unknown_fields(
  generation: Generation,
  tag: u16,
  before: Record,
  after: Record,
) -> Bool {
  after.fields.unknown_besides(generation, tag) == before.fields.unknown_besides(generation, tag)
}

// What any record has to be to take another's place. `caller_tag` names a field that the
// application has asked to change.
pub spec fn may_follow(
  generation: Generation,
  caller_tag: ApplicationTag?,
  before: Record,
  after: Record,
) -> Bool {
  after.kind == before.kind
    and shows_changes(before, after)
    and (keeps_unknown_fields(generation, before, after)
      or (caller_tag is some(tag) and keeps_other_unknown_fields(generation, tag, before, after)))
}

// The revision never falls, and only stays the same if the contents do.
pub spec fn shows_changes(before: Record, after: Record) -> Bool {
  after.revision > before.revision
    or (after.revision, after.tree, after.size) == (before.revision, before.tree, before.size)
}
