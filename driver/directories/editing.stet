// Adding, replacing and removing a directory's records.

part of directories

// The directory mustn't have the record's name yet.
pub fn Directory.add(edit self, edit tx: Transaction, record: Record) {
  // It goes in a new block, or after all that the last one held.
  claim if succeeds {
    last Directory.write_block(_, _, @block_count - 1, written) returned _
      and if @block_count == old @block_count {
        last Directory.read_block(_, _, @block_count - 1) returned held
          and written == held + record.encoding()
      } else {
        @block_count == old @block_count + 1 and written == record.encoding()
      }
  }

  claim Directory.write_block.calls.size <= 1

  var packed = record.encode(), block = @block_count
  if block > 0 {
    last = @read_block(edit tx.view, block - 1)
    if last.size + packed.size <= room_in_block { (packed, block) = (last + packed, block - 1) }
  }

  @write_block(edit tx, block, packed)
  @block_count = block + 1
  @note_added(edit tx, record.name, block)
}

pub fn Directory.replace(edit self, edit tx: Transaction, slot: Slot, record: Record) {
  require record.name == slot.record.name
  proved require tx.may_replace(slot.record, record)
  claim if old tx.holds_every_block { Card.write never called }

  // It takes the slot's place between the same neighbors, or else it's moved.
  claim if succeeds {
    (Directory.remove(_, _, slot) returned _ and Directory.add(_, _, record) returned _)
      or (last Directory.read_block(_, _, slot.block) returned held
        and last Directory.write_block(_, _, slot.block, written) returned _
        and slot.is_in(held)
        and written == slot.spliced(held, record.encoding()))
  }

  before = @block_with(edit tx.view, slot)
  after = concat([before[..slot.from], record.encode(), before[slot.to..]])
  if after.size <= room_in_block { return @write_block(edit tx, slot.block, after) }

  @remove(edit tx, slot)
  @add(edit tx, record)
}

// Fills the gap from the last block, so that a directory shrinks as it empties.
pub fn Directory.remove(edit self, edit tx: Transaction, slot: Slot) {
  claim if old tx.holds_every_block { Card.write never called }

  // Only the slot's own bytes are left out of its block.
  claim if succeeds {
    any Directory.read_block(_, _, block) returned held {
      rest = slot.spliced(held, [])
      block == slot.block
        and slot.is_in(held)
        and if block == old @block_count - 1 {
          Directory.write_last_block(_, _, rest) returned _
        } else {
          Directory.top_up(_, _, block, rest) returned _
        }
    }
  }

  var packed = @block_with(edit tx.view, slot)
  packed.remove_range(slot.from, slot.to)
  @note_removed(edit tx, slot.record.name, slot.block)
  if slot.block == @block_count - 1 {
    @write_last_block(edit tx, packed)
  } else {
    @top_up(edit tx, slot.block, packed)
  }
}

// The block's checksum doesn't show that the slot is still in it, since that can be forged.
fn Directory.block_with(self, edit view: View, slot: Slot) -> List<u8> {
  packed = @read_block(edit view, slot.block)
  if packed.slice(slot.from, slot.to) != slot.record.encode() {
    fail Error.damaged("a directory's block has two owners")
  }

  packed
}

// Writes a block with these records, and as many of the last block's as fit after them.
fn Directory.top_up(edit self, edit tx: Transaction, block: Size, packed: [u8]) {
  claim if old tx.holds_every_block { Card.write never called }

  // Between the two blocks, no byte is lost, changed or repeated.
  claim if succeeds {
    last Directory.read_block(_, _, old @block_count - 1) returned donor
      and any Directory.write_block(_, _, at, filled) returned _ {
        at == block
          and if last Directory.write_last_block(_, _, left) returned _ {
            filled + left == packed + donor
          } else {
            filled == packed
          }
      }
  }

  last = @block_count - 1
  donor = @read_block(edit tx.view, last)
  var moved = 0
  for encoded in records_in(donor) {
    if packed.size + encoded.to() > room_in_block { break }

    @note_removed(edit tx, encoded.name(), last)
    @note_added(edit tx, encoded.name(), block)
    moved = encoded.to()
  }

  @write_block(edit tx, block, packed + donor[..moved])
  if moved > 0 { @write_last_block(edit tx, donor[moved..]) }
}

// Packs the directory afresh in one pass, which is quicker than replacing records one by one.
// `listed` is the directory as it was when the records were read from it.
pub fn Directory.replace_all(edit self, edit tx: Transaction, listed: Record, all: [Record]) {
  claim if succeeds { @record == listed and old @tree == listed.tree }
  claim if succeeds {
    @block_count == pack(all).size
      and every block, packed in pack(all) { Directory.write_block(_, _, block, packed) returned _ }
  }

  // Records from any other listing would undo changes, and put back old revisions.
  if @record != listed or @tree != listed.tree {
    fail Error.damaged("two directories have the same path")
  }

  @forget_where_names_are()
  trees.truncate(edit tx, edit @tree, 0)

  blocks = pack(all)
  for block, packed in blocks { @write_block(edit tx, block, packed) }
  @block_count = blocks.size
}

fn Directory.write_last_block(edit self, edit tx: Transaction, packed: [u8]) {
  claim if succeeds {
    if packed.is_empty() {
      @block_count == old @block_count - 1
    } else {
      @block_count == old @block_count
        and Directory.write_block(_, _, @block_count - 1, packed) returned _
    }
  }

  if not packed.is_empty() { return @write_block(edit tx, @block_count - 1, packed) }

  @block_count -= 1
  trees.truncate(edit tx, edit @tree, @block_count * block_size)
}
