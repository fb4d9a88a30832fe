// The size and the contents of a file.

import ../device { Card }
import ../failure { Error }
import ../layout/features { Feature, Flags }
import ../layout/fields { ApplicationTag, Fields, inline_data_tag, part_tag, wide_size_tag }
import ../layout/pointer { Tree }
import ../layout/records { Record, keeps_other_unknown_fields, keeps_unknown_fields, shows_changes }
import ../storage/transactions { Transaction, keeps_its_header }
import ../storage/trees
import ../storage/views { View }

// In a record's size, this says that the real one doesn't fit there.
const oversized = u32.max_value()

const max_inline_size = 512

// Returns none if the file is larger than this driver can count.
pub fn size_of(view: View, record: Record) -> Size? {
  if record.kind is not :file { fail Error.not_a_file }
  if record.size != oversized { return record.size }
  if not view.supports(:wide_sizes) { return none }

  size = record.fields.get(wide_size_tag)?.le64(0) else fail Error.damaged("a size is missing")
  if not (oversized <= size <= trees.max_size) { fail Error.damaged("a size is impossible") }
  Int(size)
}

// Returns fewer bytes than were asked for only at the file's end.
pub fn read(edit view: View, record: Record, offset: Size, count: Size) -> List<u8> {
  size = size_of(view, record) else fail Error.too_large
  if inline_data(view, record) is some(data) { return data[min(offset, size)..].first_items(count) }

  var bytes = List.filled((size - offset).clamp(0, count), u8(0))
  trees.read(edit view, record.tree, offset, edit bytes)
  bytes
}

pub fn write(edit tx: Transaction, edit record: Record, offset: Size, data: [u8]) {
  claim keeps_unknown_fields(old tx.view.generation, old record, record)
  claim if succeeds { shows_changes(old record, record) }

  size = size_of(tx.view, record) else fail Error.too_large
  if not data.is_empty() {
    rewrite(edit tx, edit record, max(size, offset + data.size), offset, data)
  }
}

// With `in_place`, a file that's shortened isn't moved into its record, so the record doesn't grow.
pub fn resize(edit tx: Transaction, edit record: Record, new_size: Size, in_place: Bool = false) {
  claim keeps_unknown_fields(old tx.view.generation, old record, record)
  claim if succeeds { shows_changes(old record, record) }

  rewrite(edit tx, edit record, new_size, 0, [], in_place)
}

// Gives the file its new size, with `data` at `offset`, and keeps it wherever that size belongs.
fn rewrite(
  edit tx: Transaction,
  edit record: Record,
  new_size: Int,
  offset: Size,
  data: [u8],
  in_place: Bool = false,
) {
  claim keeps_unknown_fields(old tx.view.generation, old record, record)
  claim if succeeds { record.revision > old record.revision }
  claim before Card.write(_, _) { keeps_its_header() }
  claim before Fields.set(_, tag, _) { is_announced(tag, old tx.view.header.flags) }

  size = size_of(tx.view, record) else fail Error.too_large
  stays_in_tree = in_place and new_size < size and inline_data(tx.view, record) is none
  if fits_inline(tx.view, record, new_size) and not stays_in_tree {
    var contents = read(edit tx.view, record, 0, new_size)
    contents.grow_to(new_size, 0)
    contents[offset..offset + data.size].copy_from(data)
    set_size(tx.view, edit record, new_size)
    trees.free(edit tx, record.tree)
    put_inline(edit record, contents)
  } else {
    move_out_of_line(edit tx, edit record)
    set_size(tx.view, edit record, new_size)
    if new_size < size { trees.truncate(edit tx, edit record.tree, new_size) }
    trees.write(edit tx, edit record.tree, offset, data, reaches_end: offset + data.size >= size)
  }

  record.mark_changed()
}

// The flag is on that keeps older drivers from misreading or spoiling a file with this field.
spec fn is_announced(tag: u16, flags: Flags) -> Bool {
  (tag == 0x0001 and flags.needed_to_write % 2 == 1)
    or (tag == 0x0002 and flags.needed_to_read % 2 == 1)
}

fn fits_inline(view: View, record: Record, size: Int) -> Bool {
  view.supports(:inline_data)
    and 1 <= size <= max_inline_size
    and record.fields.has_room(inline_data_tag, size)
    and not would_crowd_application(record, size)
}

// Inline data and a part's note each fit in the format's half of a record, but not always together.
// Data that's already inline may stay, since shortening a file mustn't need a block.
fn would_crowd_application(record: Record, inline_size: Size) -> Bool {
  has_note(record)
    and inline_size > (record.fields.get(inline_data_tag)?.size else 0)
    and not record.fields.has_spare_room(inline_data_tag, inline_size)
}

fn has_note(record: Record) -> Bool { record.fields.get(part_tag) is not none }

pub fn set_field(edit tx: Transaction, edit record: Record, tag: ApplicationTag, value: [u8]?) {
  claim keeps_other_unknown_fields(old tx.view.generation, tag, old record, record)
  claim if succeeds {
    shows_changes(old record, record) and record.fields.get(tag) == value
  }

  claim before Card.write(_, _) { keeps_its_header() }
  claim if not has_note(old record) or (old record).fields.get(inline_data_tag) is none {
    record.fields.without(tag) == (old record).fields.without(tag)
  }

  // A driver from before there were notes may have made a part inline in the application's room.
  is_crowded = value is some(bytes) and not record.fields.has_room(tag, bytes.size)
  if is_crowded and has_note(record) and inline_data(tx.view, record) is not none {
    move_out_of_line(edit tx, edit record)
    record.mark_changed()
  }

  record.fields.set_for_application(tag, value)
}

// The file's contents, if they're in its record.
fn inline_data(view: View, record: Record) -> List<u8>? {
  if not view.supports(:inline_data) { return none }

  data = try record.fields.get(inline_data_tag)
  if data.size != record.size { fail Error.damaged("inline data has the wrong size") }
  data
}

// The record lets go of its tree without freeing it, since a copy's tree is still the original's.
fn put_inline(edit record: Record, contents: [u8]) {
  record.tree = Tree {}
  if not record.fields.set(inline_data_tag, contents) { panic("fits_inline found room") }
}

pub fn move_out_of_line(edit tx: Transaction, edit record: Record) {
  claim keeps_unknown_fields(old tx.view.generation, old record, record)

  data = inline_data(tx.view, record) else return
  trees.write(edit tx, edit record.tree, 0, data)
  record.fields.remove(inline_data_tag)
}

pub fn set_size(view: View, edit record: Record, size: Int) {
  claim keeps_unknown_fields(view.generation, old record, record)

  is_wide = view.supports(:wide_sizes)
  if size < oversized {
    record.size = u32(size)
    if is_wide { record.fields.remove(wide_size_tag) }
  } else {
    if not is_wide or size > trees.max_size { fail Error.too_large }
    record.size = oversized
    if not record.fields.set(wide_size_tag, u64(size).le_bytes()) { fail Error.record_full }
  }
}

// The feature that a driver has to know in order to read this record's contents.
pub fn feature_used(view: View, record: Record) -> Feature? {
  if record.kind is not :file { return none }
  if record.size == oversized { return :wide_sizes }
  if inline_data(view, record) is none { none } else { :inline_data }
}

// Gives a record that was copied from another its own contents, and leaves the other's alone.
pub fn duplicate_contents(edit tx: Transaction, edit record: Record) {
  claim before Fields.set(_, tag, _) { is_announced(tag, old tx.view.header.flags) }
  claim if succeeds {
    record.tree.root.is_hole()
      or (last trees.duplicate(_, old record.tree) returned tree and tree == record.tree)
  }

  size = size_of(tx.view, record) else fail Error.too_large
  if inline_data(tx.view, record) is none and fits_inline(tx.view, record, size) {
    put_inline(edit record, read(edit tx.view, record, 0, size))
  } else {
    record.tree = trees.duplicate(edit tx, record.tree)
  }
}

// Divides a wide file into files that any driver can hold. The first keeps its fields.
pub fn split(edit tx: Transaction, record: Record) -> List<Record> {
  claim if succeeds and record.size > 0 {
    result.size > 0 and keeps_unknown_fields(old tx.view.generation, record, result[0])
  }

  size = size_of(tx.view, record) else fail Error.too_large
  var all = List<Record>()
  for at, piece in trees.split(edit tx, record.tree, size) {
    invariant all.size == at
    invariant if at > 0 { keeps_unknown_fields(old tx.view.generation, record, all[0]) }

    var file = if at == 0 { record } else { Record { kind: :file, name: record.name } }
    file.tree = piece.tree
    set_size(tx.view, edit file, piece.size)
    file.mark_changed()
    all.push(file)
  }

  all
}
