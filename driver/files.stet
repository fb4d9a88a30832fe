// The size and the contents of a file.

import /failure { Error }
import /layout/records { Record }
import /storage/transactions { Transaction }
import /storage/trees
import /storage/views { View }

// In a record's size, this says that the real one doesn't fit there.
const oversized = u32.max_value()

// Returns none if the file is larger than this driver can count.
pub fn size_of(_view: View, record: Record) -> Size? {
  if record.kind is not :file { fail Error.not_a_file }
  if record.size == oversized { none } else { record.size }
}

// Returns fewer bytes than were asked for only at the file's end.
pub fn read(edit view: View, record: Record, offset: Size, count: Size) -> List<u8> {
  size = size_of(view, record) else fail Error.too_large
  var bytes = List.filled((size - offset).clamp(0, count), u8(0))
  trees.read(edit view, record.tree, offset, edit bytes)
  bytes
}

pub fn write(edit tx: Transaction, edit record: Record, offset: Size, data: [u8]) {
  size = size_of(tx.view, record) else fail Error.too_large
  if data.is_empty() { return }

  set_size(edit record, max(size, offset + data.size))
  trees.write(edit tx, edit record.tree, offset, data)
  record.mark_changed()
}

pub fn resize(edit tx: Transaction, edit record: Record, new_size: Size) {
  size = size_of(tx.view, record) else fail Error.too_large
  set_size(edit record, new_size)
  if new_size < size { trees.truncate(edit tx, edit record.tree, new_size) }
  record.mark_changed()
}

fn set_size(edit record: Record, size: Int) {
  if size >= oversized { fail Error.too_large }
  record.size = u32(size)
}
