// A directory that's open for lookups and edits.

import ../device { Card, block_size }
import ../failure { Error }
import ../layout/fields { index_tag }
import ../layout/packing { Encoded, is_block_of, pack, records_in, room_in_block }
import ../layout/pointer { Tree }
import ../layout/records { Record, keeps_unknown_fields }
import ../storage/transactions { Transaction, keeps_its_header }
import ../storage/trees
import ../storage/views { View }
import ./indexes { Index, Lead, is_ahead, is_behind, made_for }

const blocks_per_request = 32
const min_indexed_blocks = 2

// Edits don't touch `record`. They only reach it through `close`, which raises its revision.
pub unique type Directory {
  pub readonly record: Record,
  tree: Tree,
  block_count: Size,
  pub readonly index: indexes.Status,
  located: Map<List<u8>, Size>? = none,  // Each name's block, once `locate_names` has been called.
  has_new_index: ProofOnly<Bool> = proof_only(false),
}
  // An index is only trusted at the revision that it was made for, or once it has been built
  // afresh, and only searched if it's trusted.
  claim if @index is :current(_) {
    made_for(@record) == some(@record.revision) or @has_new_index
  }
  claim every pub method {
    if @has_new_index and not old @has_new_index { indexes.build returned _ }
  }
  claim every pub method {
    if old @index is not :current(_) { Index.blocks_for never called }
  }
  claim every pub method {
    before Card.write(_, _) { keeps_its_header() }
  }

// What closing the directory would save.
pub spec fn Directory.contents(self) -> (Record, Tree, Size) { (@record, @tree, @block_count) }

// A record, and where it is. It's good until its directory is next edited.
pub type Slot { pub readonly record: Record, block: Size, from: Size, to: Size }

spec fn Slot.is_in(self, packed: [u8]) -> Bool {
  @from <= @to <= packed.size and packed[@from..@to] == @record.encoding()
}

spec fn Slot.spliced(self, packed: [u8], replacement: [u8]) -> [u8] {
  packed[..min(@from, packed.size)] + replacement + packed[min(@to, packed.size)..]
}

pub fn Directory.open(view: View, record: Record) -> Directory {
  claim if succeeds and result.index is :current(_) { made_for(record) == some(record.revision) }
  claim if succeeds { not result.has_new_index }

  // The count limits a search, so a forged index costs no more than a card full of real names.
  claim if succeeds and result.index is :current(index) {
    index.count * 26 <= view.header.block_count * 4096
  }

  if record.kind is not :directory { fail Error.not_a_directory }
  if record.size > view.header.block_count { fail Error.damaged("a directory is too large") }

  index: indexes.Status = if view.uses_indexes { indexes.status_of(record) } else { :absent }
  Directory { record, tree: record.tree, block_count: record.size, index }
}

// These two only look, so their callers needn't hold a directory that could be edited.
pub fn children_of(edit view: View, record: Record) -> List<Record> {
  Directory.open(view, record).records(edit view)
}

pub fn index_of(view: View, record: Record) -> indexes.Status { Directory.open(view, record).index }

// Returns the directory's new record. If this driver keeps indexes, a current one stays so, a stale
// one stays stale, and one that's no longer needed is dropped.
pub fn Directory.close(take self, edit tx: Transaction) -> Record {
  claim if succeeds {
    keeps_unknown_fields(old tx.view.generation, @record, result)
  }

  claim if succeeds {
    (result.kind, result.name) == (@record.kind, @record.name)
      and (result.tree, result.size) == (@tree, @block_count)
      and result.revision > @record.revision
  }

  // However often the frame changes a directory, its revision never meets the index's again.
  claim if succeeds and old tx.view.generation is :first and made_for(@record) is some(revision) {
    if revision <= @record.revision {
      made_for(result) == some(revision) and revision < result.revision
    }
  }

  // A stale index is never passed off as current. It has to be built again.
  claim if succeeds and is_behind(@record) {
    made_for(result) != some(result.revision) or @has_new_index
  }

  // No generation makes an index for a revision that's yet to come, which the frame might reach.
  claim if succeeds and not is_ahead(@record) { not is_ahead(result) }

  var record = @record
  record.mark_changed()
  record.tree = @tree
  record.size = u32(@block_count)
  tx.directory_blocks += trees.blocks_needed(@block_count) - trees.blocks_needed(@record.size)
  if not tx.view.uses_indexes { return record }

  if not @deserves_index() {
    @index.free(edit tx)
    record.fields.remove(index_tag)
  } else if @index is :current(index) {
    field = index.field_for(record.revision)
    if not record.fields.set(index_tag, field) { panic("deserves_index found room") }
  } else if @index is :stale(tree) {
    field = indexes.stale_field(@record, tree)
    if not record.fields.set(index_tag, field) { panic("it's as long as it was") }
  }

  record
}

// Whether `renew_index` has an index to build or drop.
pub fn Directory.is_due_for_indexing(self, view: View) -> Bool {
  match @index {
    :absent => view.uses_indexes and @deserves_index()
    :stale(_) => true
    :current(_) => false
  }
}

fn Directory.deserves_index(self) -> Bool {
  @block_count >= min_indexed_blocks and @record.fields.has_room(index_tag, indexes.field_size)
}

// The card couldn't read one of the blocks that a new index has to cover.
pub data UnreadableDirectory {}

// Builds a new index if one is due, or drops a stale one that's no longer needed.
pub fn Directory.renew_index(edit self, edit tx: Transaction) {
  proved require tx.holds_every_block
  claim if old tx.holds_every_block { Card.write never called }

  if not @is_due_for_indexing(tx.view) { return }
  if not @deserves_index() { return replace(edit @index, :absent).free(edit tx) }

  var leads = List<Lead>()
  @each_encoded(edit tx.view, (block, encoded) => {
    leads.push(Lead.to(encoded.name(), block))
  }) catch :card_failed {
    fail UnreadableDirectory {}
  }

  @index.free(edit tx)
  @index = :current(indexes.build(edit tx, leads))
  @has_new_index = proof_only(true)
}

pub fn Directory.find(edit self, edit view: View, name: Str) -> Slot? {
  claim if succeeds and result is not none {
    last find_in_block(_, _, name) returned found and found == result
  }

  if @index is :current(index) {
    // The directory itself may be sound, so a decayed index only goes stale.
    return @find_by(index, edit view, name) catch :damaged(_) {
      @index = :stale(index.tree)
      @find_by_scan(edit view, name)
    }
  }

  if @located is some(blocks) and blocks.get(name) is some(block) {
    if @find_among([block], edit view, name) is some(slot) { return slot }
  }

  @find_by_scan(edit view, name)
}

// Reads the directory once, so that later searches are quick even with no current index.
pub fn Directory.locate_names(edit self, edit view: View) {
  if @index is :current(_) or @located is not none { return }

  var blocks = Map<List<u8>, Size>()
  @each_encoded(edit view, (block, encoded) => blocks[encoded.name()] = block)
  @located = blocks
}

fn Directory.note_added(edit self, edit tx: Transaction, name: [u8], block: Size) {
  @index.note_added(edit tx, name, block)
  if edit @located is some(blocks) { blocks[name] = block }
}

fn Directory.find_by(self, index: Index, edit view: View, name: Str) -> Slot? {
  @find_among(index.blocks_for(edit view, name), edit view, name)
}

fn Directory.find_by_scan(self, edit view: View, name: Str) -> Slot? {
  var searched = 0
  @scan(edit view, (block, packed) => {
    found = find_in_block(block, packed, name)
    searched = block + 1
    found
  }) catch _ {
    // One bad block fails a whole request, so the rest are read one at a time.
    @find_among(List.filled_by(@block_count - searched, at => searched + at), edit view, name)
  }
}

// Passes over a bad block, and only fails for it if no other has the name.
fn Directory.find_among(self, blocks: [Size], edit view: View, name: Str) -> Slot? {
  claim if succeeds and result is none {
    every block in blocks { find_in_block(block, _, name) returned none }
  }

  var trouble: Error? = none
  for block in blocks {
    found = find_in_block(block, @read_block(edit view, block), name) catch problem {
      if trouble is not some(:card_failed) { trouble = problem }
      continue
    }

    if found is not none { return found }
  }

  if trouble is some(problem) { fail problem }
  none
}

pub fn Directory.records(self, edit view: View) -> List<Record> {
  claim if succeeds {
    result.map(record => some(record)) == Record.decode.calls.map(call => call.result)
  }

  var all = List<Record>()
  @each_encoded(edit view, (_, encoded) => all.push(Record.decode(encoded.bytes)))

  // A name such as "../x" would lead astray whoever makes a path of it.
  if not all.all(record => records.is_valid_name(record.name)) {
    fail Error.damaged("a name isn't valid")
  }

  all
}

// The directory mustn't have the record's name yet.
pub fn Directory.add(edit self, edit tx: Transaction, record: Record) {
  // It goes in a new block, or after all that the last one held.
  claim if succeeds {
    last Directory.write_block(_, _, @block_count - 1, written) returned _
      and if @block_count == old @block_count {
        last Directory.read_block(_, _, @block_count - 1) returned held
          and written == held + record.encoding()
      } else {
        @block_count == old @block_count + 1 and written == record.encoding()
      }
  }

  claim Directory.write_block.calls.size <= 1

  var packed = record.encode(), block = @block_count
  if block > 0 {
    last = @read_block(edit tx.view, block - 1)
    if last.size + packed.size <= room_in_block { (packed, block) = (last + packed, block - 1) }
  }

  @write_block(edit tx, block, packed)
  @block_count = block + 1
  @note_added(edit tx, record.name, block)
}

pub fn Directory.replace(edit self, edit tx: Transaction, slot: Slot, record: Record) {
  require record.name == slot.record.name
  proved require tx.may_replace(slot.record, record)
  claim if old tx.holds_every_block { Card.write never called }

  // It takes the slot's place between the same neighbors, or else it's moved.
  claim if succeeds {
    (Directory.remove(_, _, slot) returned _ and Directory.add(_, _, record) returned _)
      or (last Directory.read_block(_, _, slot.block) returned held
        and last Directory.write_block(_, _, slot.block, written) returned _
        and slot.is_in(held)
        and written == slot.spliced(held, record.encoding()))
  }

  before = @block_with(edit tx.view, slot)
  after = concat([before[..slot.from], record.encode(), before[slot.to..]])
  if after.size <= room_in_block { return @write_block(edit tx, slot.block, after) }

  @remove(edit tx, slot)
  @add(edit tx, record)
}

// Fills the gap from the last block, so that a directory shrinks as it empties.
pub fn Directory.remove(edit self, edit tx: Transaction, slot: Slot) {
  claim if old tx.holds_every_block { Card.write never called }

  // Only the slot's own bytes are left out of its block.
  claim if succeeds {
    any Directory.read_block(_, _, block) returned held {
      rest = slot.spliced(held, [])
      block == slot.block
        and slot.is_in(held)
        and if block == old @block_count - 1 {
          Directory.write_last_block(_, _, rest) returned _
        } else {
          Directory.top_up(_, _, block, rest) returned _
        }
    }
  }

  var packed = @block_with(edit tx.view, slot)
  packed.remove_range(slot.from, slot.to)
  @index.note_removed(edit tx, slot.record.name, slot.block)
  if slot.block == @block_count - 1 {
    @write_last_block(edit tx, packed)
  } else {
    @top_up(edit tx, slot.block, packed)
  }
}

// The block's checksum doesn't show that the slot is still in it, since that can be forged.
fn Directory.block_with(self, edit view: View, slot: Slot) -> List<u8> {
  packed = @read_block(edit view, slot.block)
  if packed.slice(slot.from, slot.to) != slot.record.encode() {
    fail Error.damaged("a directory's block has two owners")
  }

  packed
}

// Writes a block with these records, and as many of the last block's as fit after them.
fn Directory.top_up(edit self, edit tx: Transaction, block: Size, packed: [u8]) {
  claim if old tx.holds_every_block { Card.write never called }

  // Between the two blocks, no byte is lost, changed or repeated.
  claim if succeeds {
    last Directory.read_block(_, _, old @block_count - 1) returned donor
      and any Directory.write_block(_, _, at, filled) returned _ {
        at == block
          and if last Directory.write_last_block(_, _, left) returned _ {
            filled + left == packed + donor
          } else {
            filled == packed
          }
      }
  }

  last = @block_count - 1
  donor = @read_block(edit tx.view, last)
  var moved = 0
  for encoded in records_in(donor) {
    if packed.size + encoded.to() > room_in_block { break }

    @index.note_removed(edit tx, encoded.name(), last)
    @note_added(edit tx, encoded.name(), block)
    moved = encoded.to()
  }

  @write_block(edit tx, block, packed + donor[..moved])
  if moved > 0 { @write_last_block(edit tx, donor[moved..]) }
}

// Packs the directory afresh in one pass, which is quicker than replacing records one by one.
// `listed` is the directory as it was when the records were read from it.
pub fn Directory.replace_all(edit self, edit tx: Transaction, listed: Record, all: [Record]) {
  claim if succeeds { @record == listed and old @tree == listed.tree }
  claim if succeeds {
    @block_count == pack(all).size
      and every block, packed in pack(all) { Directory.write_block(_, _, block, packed) returned _ }
  }

  // Records from any other listing would undo changes, and put back old revisions.
  if @record != listed or @tree != listed.tree {
    fail Error.damaged("two directories have the same path")
  }

  if @index is :current(index) { @index = :stale(index.tree) }
  @located = none
  trees.truncate(edit tx, edit @tree, 0)

  blocks = pack(all)
  for block, packed in blocks { @write_block(edit tx, block, packed) }
  @block_count = blocks.size
}

fn find_in_block(block: Size, packed: [u8], name: Str) -> Slot? {
  claim if succeeds and result is some(slot) {
    slot.block == block and slot.record.name == name and slot.is_in(packed)
  }

  for encoded in records_in(packed) {
    if encoded.name() == name.bytes {
      return Slot {
        record: Record.decode(encoded.bytes),
        block,
        from: encoded.from,
        to: encoded.to(),
      }
    }
  }

  none
}

// Offers each block's number and records to `search`, until it finds something.
fn Directory.scan(self, edit view: View, search: fn(Size, [u8]) -> Slot? fails Error) -> Slot? {
  var buffer = List.filled(min(@block_count, blocks_per_request) * block_size, u8(0))
  for first in 0..@block_count by blocks_per_request {
    count = min(blocks_per_request, @block_count - first)
    trees.read(edit view, @tree, first * block_size, edit buffer[..count * block_size])
    for at in 0..count {
      if search(first + at, packing.packed_in(buffer[at * block_size..])) is some(slot) {
        return slot
      }
    }
  }

  none
}

// Visits each record, with the number of its block.
fn Directory.each_encoded(self, edit view: View, visit: fn(Size, Encoded) fails Error) {
  _ = @scan(edit view, (block, packed) => {
    for encoded in records_in(packed) { visit(block, encoded) }
    none
  })
}

fn Directory.read_block(self, edit view: View, block: Size) -> List<u8> {
  claim if succeeds {
    any trees.read(_, tree, offset, bytes) returned _ {
      tree == @tree and offset == block * 4096 and is_block_of(bytes, result)
    }
  }

  var bytes = [u8(0); block_size]
  trees.read(edit view, @tree, block * block_size, edit bytes)
  packing.packed_in(bytes)
}

fn Directory.write_block(edit self, edit tx: Transaction, block: Size, packed: [u8]) {
  claim if succeeds {
    last trees.write(_, _, block * 4096, bytes) returned _ and is_block_of(bytes, packed)
  }

  var bytes = [u8(0); block_size]
  packing.store(packed, edit bytes)
  trees.write(edit tx, edit @tree, block * block_size, bytes)
}

fn Directory.write_last_block(edit self, edit tx: Transaction, packed: [u8]) {
  claim if succeeds {
    if packed.is_empty() {
      @block_count == old @block_count - 1
    } else {
      @block_count == old @block_count
        and Directory.write_block(_, _, @block_count - 1, packed) returned _
    }
  }

  if not packed.is_empty() { return @write_block(edit tx, @block_count - 1, packed) }

  @block_count -= 1
  trees.truncate(edit tx, edit @tree, @block_count * block_size)
}
