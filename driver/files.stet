// The size and the contents of a file.

import /failure { Error }
import /layout/fields { wide_size_tag }
import /layout/records { Record }
import /storage/transactions { Transaction }
import /storage/trees
import /storage/views { View }

// In a record's size, this says that the real one doesn't fit there.
const oversized = u32.max_value()

// Returns none if the file is larger than this driver can count.
pub fn size_of(view: View, record: Record) -> Size? {
  if record.kind is not :file { fail Error.not_a_file }
  if record.size != oversized { return record.size }
  if not view.supports(:wide_sizes) { return none }

  size = record.fields.get(wide_size_tag)?.le64(0) else fail Error.damaged("a size is missing")
  if size > trees.max_size { fail Error.damaged("a file is impossibly large") }
  Int(size)
}

// Returns fewer bytes than were asked for only at the file's end.
pub fn read(edit view: View, record: Record, offset: Size, count: Size) -> List<u8> {
  size = size_of(view, record) else fail Error.too_large
  var bytes = List.filled((size - offset).clamp(0, count), u8(0))
  trees.read(edit view, record.tree, offset, edit bytes)
  bytes
}

pub fn write(edit tx: Transaction, edit record: Record, offset: Size, data: [u8]) {
  size = size_of(tx.view, record) else fail Error.too_large
  if data.is_empty() { return }

  set_size(tx.view, edit record, max(size, offset + data.size))
  trees.write(edit tx, edit record.tree, offset, data)
  record.mark_changed()
}

pub fn resize(edit tx: Transaction, edit record: Record, new_size: Size) {
  size = size_of(tx.view, record) else fail Error.too_large
  set_size(tx.view, edit record, new_size)
  if new_size < size { trees.truncate(edit tx, edit record.tree, new_size) }
  record.mark_changed()
}

fn set_size(view: View, edit record: Record, size: Int) {
  is_wide = view.supports(:wide_sizes)
  if size < oversized {
    record.size = u32(size)
    if is_wide { record.fields.remove(wide_size_tag) }
  } else {
    if not is_wide or size > trees.max_size { fail Error.too_large }
    record.size = oversized
    if not record.fields.set(wide_size_tag, u64(size).le_bytes()) { fail Error.record_full }
  }
}
