// A directory that's open for lookups and edits.

import ../device { block_size }
import ../failure { Error }
import ../layout/fields { index_tag }
import ../layout/pointer { Tree }
import ../layout/records { Record, keeps_unknown_fields }
import ../storage/transactions { Transaction }
import ../storage/trees
import ../storage/views { View }
import ./indexes { Index, Lead, made_for }

const records_at = 2
const room_in_block = block_size - records_at
const blocks_per_request = 32
const min_indexed_blocks = 2

// Edits don't touch `record`. They only reach it through `close`, which raises its revision.
pub type Directory {
  pub readonly record: Record,
  tree: Tree,
  block_count: Size,
  pub readonly index: indexes.Status,
}

// A record, and where it is. It's good until its directory is next edited.
pub type Slot { pub readonly record: Record, block: Size, from: Size, to: Size }

pub fn Directory.open(view: View, record: Record) -> Directory {
  claim if succeeds and result.index is :current(_) { made_for(record) == some(record.revision) }

  if record.kind is not :directory { fail Error.not_a_directory }
  if record.size > view.header.block_count { fail Error.damaged("a directory is too large") }

  index: indexes.Status = if view.uses_indexes { indexes.status_of(record) } else { :absent }
  Directory { record, tree: record.tree, block_count: record.size, index }
}

// Returns the directory's new record, with a current index if this driver keeps them.
pub fn Directory.close(take self, edit tx: Transaction) -> Record {
  claim if succeeds {
    keeps_unknown_fields(old tx.view.generation, @record, result)
  }

  // However often the frame changes a directory, its revision never meets the index's again.
  claim if succeeds and old tx.view.generation is :first and made_for(@record) is some(revision) {
    if revision <= @record.revision {
      made_for(result) == some(revision) and revision < result.revision
    }
  }

  var record = @record
  record.mark_changed()
  record.tree = @tree
  record.size = u32(@block_count)
  tx.directory_blocks += trees.blocks_needed(@block_count) - trees.blocks_needed(@record.size)
  if not tx.view.uses_indexes { return record }

  if @deserves_index() {
    field = @current_index(edit tx).field_for(record.revision)
    if not record.fields.set(index_tag, field) { panic("deserves_index found room") }
  } else {
    @index.free(edit tx)
    record.fields.remove(index_tag)
  }

  record
}

// Whether closing the directory would build or drop an index, even with no edits.
pub fn Directory.is_due_for_indexing(self, view: View) -> Bool {
  match @index {
    :absent => view.uses_indexes and @deserves_index()
    :stale(_) => true
    :current(_) => false
  }
}

fn Directory.deserves_index(self) -> Bool {
  @block_count >= min_indexed_blocks and @record.fields.has_room(index_tag, indexes.field_size)
}

fn Directory.current_index(self, edit tx: Transaction) -> Index {
  if @index is :current(index) { return index }

  var leads = List<Lead>()
  @each_encoded(edit tx.view, (block, bytes) => leads.push(Lead.to(records.name_of(bytes), block)))
  @index.free(edit tx)
  indexes.build(edit tx, leads)
}

pub fn Directory.find(edit self, edit view: View, name: Str) -> Slot? {
  if @index is :current(index) {
    // The directory itself may be sound, so a decayed index only goes stale.
    return @find_by(index, edit view, name) catch :damaged(_) {
      @index = :stale(index.tree)
      @find_by_scan(edit view, name)
    }
  }

  @find_by_scan(edit view, name)
}

fn Directory.find_by(self, index: Index, edit view: View, name: Str) -> Slot? {
  for block in index.blocks_for(edit view, name) {
    if find_in_block(block, @read_block(edit view, block), name) is some(slot) { return slot }
  }

  none
}

fn Directory.find_by_scan(self, edit view: View, name: Str) -> Slot? {
  @scan(edit view, (block, packed) => find_in_block(block, packed, name))
}

pub fn Directory.records(self, edit view: View) -> List<Record> {
  var all = List<Record>()
  @each_encoded(edit view, (_, bytes) => all.push(Record.decode(bytes)))

  // A name such as "../x" would lead astray whoever makes a path of it.
  if not all.all(record => records.is_valid_name(record.name)) {
    fail Error.damaged("a name isn't valid")
  }

  all
}

// The directory mustn't have the record's name yet.
pub fn Directory.add(edit self, edit tx: Transaction, record: Record) {
  var packed = record.encode(), block = @block_count
  if block > 0 {
    last = @read_block(edit tx.view, block - 1)
    if last.size + packed.size <= room_in_block { (packed, block) = (last + packed, block - 1) }
  }

  @write_block(edit tx, block, packed)
  @block_count = block + 1
  @index.note_added(edit tx, record.name, block)
}

pub fn Directory.replace(edit self, edit tx: Transaction, slot: Slot, record: Record) {
  require record.name == slot.record.name

  before = @read_block(edit tx.view, slot.block)
  after = concat([before[..slot.from], record.encode(), before[slot.to..]])
  if after.size <= room_in_block { return @write_block(edit tx, slot.block, after) }

  @remove(edit tx, slot)
  @add(edit tx, record)
}

// Fills the gap from the last block, so that a directory shrinks as it empties.
pub fn Directory.remove(edit self, edit tx: Transaction, slot: Slot) {
  var packed = @read_block(edit tx.view, slot.block)
  packed.remove_range(slot.from, slot.to)
  @index.note_removed(edit tx, slot.record.name, slot.block)
  last = @block_count - 1
  if slot.block == last { return @write_last_block(edit tx, packed) }

  donor = @read_block(edit tx.view, last)
  var moved = 0
  while moved < donor.size {
    length = records.length_of(donor[moved..])
    if packed.size + moved + length > room_in_block { break }

    name = records.name_of(donor[moved..])
    @index.note_removed(edit tx, name, last)
    @index.note_added(edit tx, name, slot.block)
    moved += length
  }

  @write_block(edit tx, slot.block, packed + donor[..moved])
  if moved > 0 { @write_last_block(edit tx, donor[moved..]) }
}

// Packs the directory afresh in one pass, which is quicker than replacing records one by one.
pub fn Directory.replace_all(edit self, edit tx: Transaction, all: [Record]) {
  if @index is :current(index) { @index = :stale(index.tree) }
  trees.truncate(edit tx, edit @tree, 0)

  var blocks = List<List<u8>>()
  for record in all {
    bytes = record.encode()
    if edit blocks.last() is some(last) and last.size + bytes.size <= room_in_block {
      last.extend(bytes)
    } else {
      blocks.push(bytes)
    }
  }

  for block, packed in blocks { @write_block(edit tx, block, packed) }
  @block_count = blocks.size
}

fn find_in_block(block: Size, packed: [u8], name: Str) -> Slot? {
  var from = 0
  while from < packed.size {
    to = from + records.length_of(packed[from..])
    if records.name_of(packed[from..]) == name.bytes {
      return Slot { record: Record.decode(packed[from..]), block, from, to }
    }

    from = to
  }

  none
}

// Offers each block's number and records to `search`, until it finds something.
fn Directory.scan(self, edit view: View, search: fn(Size, [u8]) -> Slot? fails Error) -> Slot? {
  var buffer = List.filled(min(@block_count, blocks_per_request) * block_size, u8(0))
  for first in 0..@block_count by blocks_per_request {
    count = min(blocks_per_request, @block_count - first)
    trees.read(edit view, @tree, first * block_size, edit buffer[..count * block_size])
    for at in 0..count {
      if search(first + at, records_in(buffer[at * block_size..])) is some(slot) { return slot }
    }
  }

  none
}

// Visits each record's bytes, with the number of its block.
fn Directory.each_encoded(self, edit view: View, visit: fn(Size, [u8]) fails Error) {
  _ = @scan(edit view, (block, packed) => {
    var rest = packed
    while not rest.is_empty() {
      length = records.length_of(rest)
      visit(block, rest[..length])
      rest = rest[length..]
    }

    none
  })
}

fn records_in(block: [u8]) -> [u8] {
  size = Int(block.load_le16(0))
  if not (1 <= size <= room_in_block) { fail Error.damaged("a directory's block is malformed") }
  block[records_at..records_at + size]
}

fn Directory.read_block(self, edit view: View, block: Size) -> List<u8> {
  var bytes = [u8(0); block_size]
  trees.read(edit view, @tree, block * block_size, edit bytes)
  records_in(bytes)
}

fn Directory.write_block(edit self, edit tx: Transaction, block: Size, packed: [u8]) {
  var bytes = [u8(0); block_size]
  bytes.store_le16(0, u16(packed.size))
  bytes[records_at..records_at + packed.size].copy_from(packed)
  trees.write(edit tx, edit @tree, block * block_size, bytes)
}

fn Directory.write_last_block(edit self, edit tx: Transaction, packed: [u8]) {
  if not packed.is_empty() { return @write_block(edit tx, @block_count - 1, packed) }

  @block_count -= 1
  trees.truncate(edit tx, edit @tree, @block_count * block_size)
}
