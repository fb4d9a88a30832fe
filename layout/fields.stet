// The tagged fields at the end of a record, which is where each generation puts its additions.

import ../failure { Error }
import ./features { Generation }
import ./pointer { Tree, tree_size }

pub const max_fields_size = 1536
const heading_size = 4

pub const wide_size_tag: u16 = 0x0001
pub const inline_data_tag: u16 = 0x0002
pub const part_tag: u16 = 0x0004
pub const index_tag: u16 = 0x8001

// Applications get half of the room, so that they can't crowd out the format's own fields.
pub const max_application_size = max_fields_size / 2

pub type ApplicationTag = u16 where 0x4000 <= it <= 0x7fff

pub data Field { tag: u16, value: List<u8> }

pub fn Field.size(self) -> Int { heading_size + @value.size }

// Any driver can free or copy such a field's blocks, without knowing what they're for.
pub fn Field.owns_tree(self) -> Bool { @tag >= 0x8000 }

// They're the same but for the tree that each may own.
pub spec fn Field.is_copy_of(self, original: Field) -> Bool {
  skipped = if @tag >= 0x8000 { min(9, @value.size) } else { 0 }
  (@tag, @value.size) == (original.tag, original.value.size)
    and @value[skipped..] == original.value[skipped..]
}

// The only ways to change these are `set` and `remove`, which touch a single tag, and
// `replace_trees`, which is for a copy.
pub type Fields { pub readonly all: List<Field> }

Fields is Equal

pub fn Fields.new() -> Fields { Fields { all: [] } }

pub fn Fields.get(self, tag: u16) -> [u8]? {
  field = try @all.first_where(field => field.tag == tag)
  field.value[..]
}

pub fn Fields.application_size(self) -> Int {
  @all.sum(field => if ApplicationTag.of(field.tag) is none { 0 } else { field.size() })
}

pub fn Fields.has_room(self, tag: u16, value_size: Size) -> Bool {
  others = @all.sum(field => if field.tag == tag { 0 } else { field.size() })
  others + heading_size + value_size <= max_fields_size
}

// Whether one of the format's fields would fit even if the application used all of its own room.
pub fn Fields.has_spare_room(self, tag: u16, value_size: Size) -> Bool {
  @has_room(tag, value_size + max(max_application_size - @application_size(), 0))
}

// Returns false, and changes nothing, if the record has no room for the value.
pub fn Fields.set(edit self, tag: u16, value: [u8]) -> Bool {
  claim @all == if result { (old self).without(tag) + [Field { tag, value }] } else { old @all }
  claim every generation: Generation {
    if is_known(tag, generation) { @unknown_to(generation) == (old self).unknown_to(generation) }
  }

  if not @has_room(tag, value.size) { return false }

  @remove(tag)
  @all.push(Field { tag, value })
  true
}

pub fn Fields.remove(edit self, tag: u16) {
  claim @all == (old self).without(tag)
  claim every generation: Generation {
    if is_known(tag, generation) { @unknown_to(generation) == (old self).unknown_to(generation) }
  }

  // These are the generations that know any tag.
  proof removal_spares_unknown(@all, tag, :second)
  proof removal_spares_unknown(@all, tag, :third)
  @all.retain(field => field.tag != tag)
}

// Gives each field that owns a tree another in its place.
pub fn Fields.replace_trees(edit self, replacement: fn(Tree) -> Tree fails Error) {
  claim @all.size == old @all.size and every at, field in @all { field.is_copy_of((old @all)[at]) }

  for edit field in @all {
    if field.owns_tree() {
      tree = replacement(Tree.decode(field.value))
      field.value[..tree_size].copy_from(tree.encode())
    }
  }
}

// Sets one of the application's fields, or removes it if `value` is none.
pub fn Fields.set_for_application(edit self, tag: ApplicationTag, value: [u8]?) {
  claim @without(tag) == (old self).without(tag)
  claim if succeeds { @get(tag) == value }
  claim every generation: Generation {
    @unknown_besides(generation, tag) == (old self).unknown_besides(generation, tag)
  } by {
    change_spares_other_unknown(old self, self, tag)
  }

  bytes = value else return @remove(tag)
  if not @set(tag, bytes) or @application_size() > max_application_size { fail Error.record_full }
}

pub spec fn Fields.without(self, tag: u16) -> [Field] { @all.filter(field => field.tag != tag) }

// The fields that a generation's edits have to carry over, in order. A part's note is always one,
// since only a split or a join may touch it.
pub spec fn Fields.unknown_to(self, generation: Generation) -> [Field] {
  @all.filter(field => not is_known(field.tag, generation))
}

pub spec fn Fields.unknown_besides(self, generation: Generation, tag: u16) -> [Field] {
  @unknown_to(generation).filter(field => field.tag != tag)
}

spec fn is_known(tag: u16, generation: Generation) -> Bool {
  match generation {
    :first => false
    :second => tag is 0x0001 | 0x8001
    :third => tag is 0x0001 | 0x0002 | 0x8001
  }
}

proof fn removal_spares_unknown(all: [Field], tag: u16, generation: Generation) {
  claim if is_known(tag, generation) {
    all.filter(field => field.tag != tag).filter(field => not is_known(field.tag, generation))
      == all.filter(field => not is_known(field.tag, generation))
  }

  if all.size > 0 { removal_spares_unknown(all[..all.size - 1], tag, generation) }
}

pub proof fn change_spares_other_unknown(before: Fields, after: Fields, tag: u16) {
  require after.without(tag) == before.without(tag)
  claim every generation: Generation {
    after.unknown_besides(generation, tag) == before.unknown_besides(generation, tag)
  } by {
    filters_commute(before.all, tag, generation)
    filters_commute(after.all, tag, generation)
  }
}

proof fn filters_commute(all: [Field], tag: u16, generation: Generation) {
  claim all.filter(field => field.tag != tag).filter(field => not is_known(field.tag, generation))
    == all.filter(field => not is_known(field.tag, generation)).filter(field => field.tag != tag)

  if all.size > 0 { filters_commute(all[..all.size - 1], tag, generation) }
}

pub proof fn removal_spares_other_tags(all: [Field], removed: u16, tag: u16) {
  claim if removed != tag {
    all.filter(field => field.tag != removed).first_where(field => field.tag == tag)
      == all.first_where(field => field.tag == tag)
  }

  if all.size > 0 { removal_spares_other_tags(all[..all.size - 1], removed, tag) }
}

pub proof fn note_is_carried_over(all: [Field], generation: Generation) {
  spec carried = all.filter(field => not is_known(field.tag, generation))

  claim carried.first_where(field => field.tag == part_tag)
    == all.first_where(field => field.tag == part_tag)

  if all.size > 0 { note_is_carried_over(all[..all.size - 1], generation) }
}

pub proof fn frame_knows_no_field(fields: Fields) { claim fields.unknown_to(:first) == fields.all }

pub fn Fields.decode(bytes: [u8]) -> Fields {
  // With the claim on `encode`, this says that what's read is written back byte for byte.
  claim if succeeds { encoding(result.all) == bytes }
  claim succeeds or fails :damaged(_)

  if bytes.size > max_fields_size { fail Error.damaged("a record has too many fields") }

  var all = List<Field>(), at = 0
  while at < bytes.size {
    length = bytes.le16(at + 2) else fail Error.damaged("a field is cut short")
    end = at + heading_size + length
    if end > bytes.size { fail Error.damaged("a field is cut short") }

    all.push(Field { tag: bytes.load_le16(at), value: bytes[at + heading_size..end] })
    at = end
  }

  Fields { all }
}

pub fn Fields.encode(self, edit out: List<u8>) {
  claim out == old out + encoding(@all)

  for field in @all {
    out.put_le16(field.tag)
    out.put_le16(u16(field.value.size))
    out.extend(field.value)
  }
}

pub spec fn encoding(fields: [Field]) -> [u8] {
  last = fields.last() else return []
  encoding(fields[..fields.size - 1])
    + two_bytes(last.tag)
    + two_bytes(last.value.size)
    + last.value
}

pub spec fn two_bytes(n: Int) -> [u8] { [u8.wrap(n), u8.wrap(n / 256)] }

pub proof fn encoding_is_unambiguous(a: [Field], b: [Field]) {
  require encoding(a) == encoding(b) and encoding(a).size <= 0xffff
  claim a == b

  encoding_from_front(a)
  encoding_from_front(b)
  if a.size > 0 and b.size > 0 {
    prove a[0].tag == b[0].tag and a[0].value.size == b[0].value.size
    encoding_is_unambiguous(a[1..], b[1..])
  }
}

proof fn encoding_from_front(all: [Field]) {
  claim if all.first() is some(field) {
    encoding(all)
      == two_bytes(field.tag) + two_bytes(field.value.size) + field.value + encoding(all[1..])
  }

  if all.size > 1 { encoding_from_front(all[..all.size - 1]) }
}
