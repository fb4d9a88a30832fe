// Finding a directory's records. A search for one name gets past a bad block, and whatever needs
// every record stops at it.

part of directories

const blocks_per_request = 32

// A record, and where it is. It's good until its directory is next edited.
pub type Slot { pub readonly record: Record, block: Size, from: Size, to: Size }

spec fn Slot.is_in(self, packed: [u8]) -> Bool {
  @from <= @to <= packed.size and packed[@from..@to] == @record.encoding()
}

spec fn Slot.spliced(self, packed: [u8], replacement: [u8]) -> [u8] {
  packed[..min(@from, packed.size)] + replacement + packed[min(@to, packed.size)..]
}

pub fn Directory.find(edit self, edit view: View, name: Str) -> Slot? {
  claim if succeeds and result is not none {
    last find_in_block(_, _, name) returned found and found == result
  }

  if @index is :current(index) {
    // The directory itself may be sound, so a decayed index only goes stale.
    return @search_index_past_bad_blocks(index, edit view, name) catch :damaged(_) {
      @index = :stale(index.tree)
      @search_all_past_bad_blocks(edit view, name)
    }
  }

  // Unlike an index, hints only say where to look first, and never that a name is missing.
  if @hints is some(hints) and hints.get(name) is some(block) {
    if @search_past_bad_blocks([block], edit view, name) is some(slot) { return slot }
  }

  @search_all_past_bad_blocks(edit view, name)
}

// Reads the directory once, so that many searches are quick even with no current index. The hints
// stay in memory, so they need neither the feature nor any room on the card.
pub fn Directory.gather_hints(edit self, edit view: View) {
  if @index is :current(_) or @hints is not none { return }

  var hints = Map<List<u8>, Size>()
  @visit_until_bad_block(edit view, (block, encoded) => hints[encoded.name()] = block)
  @hints = hints
}

fn Directory.search_index_past_bad_blocks(self, index: Index, edit view: View, name: Str) -> Slot? {
  @search_past_bad_blocks(index.blocks_for(edit view, name), edit view, name)
}

fn Directory.search_all_past_bad_blocks(self, edit view: View, name: Str) -> Slot? {
  var searched = 0
  @scan_until_bad_block(edit view, (block, packed) => {
    found = find_in_block(block, packed, name)
    searched = block + 1
    found
  }) catch _ {
    // One bad block fails a whole request, so the rest are read one at a time.
    rest: List<Size> = List.filled_by(@block_count - searched, at => searched + at)
    @search_past_bad_blocks(rest, edit view, name)
  }
}

// Only fails for a bad block if none of the others has the name.
fn Directory.search_past_bad_blocks(self, blocks: [Size], edit view: View, name: Str) -> Slot? {
  claim if succeeds and result is none {
    every block in blocks { find_in_block(block, _, name) returned none }
  }

  var trouble: Error? = none
  for block in blocks {
    found = find_in_block(block, @read_block(edit view, block), name) catch problem {
      if trouble is not some(:card_failed) { trouble = problem }
      continue
    }

    if found is not none { return found }
  }

  if trouble is some(problem) { fail problem }
  none
}

fn find_in_block(block: Size, packed: [u8], name: Str) -> Slot? {
  claim if succeeds and result is some(slot) {
    slot.block == block and slot.record.name == name and slot.is_in(packed)
  }

  for encoded in records_in(packed) {
    if encoded.name() == name.bytes {
      return Slot {
        record: Record.decode(encoded.bytes),
        block,
        from: encoded.from,
        to: encoded.to(),
      }
    }
  }

  none
}

pub fn Directory.records(self, edit view: View) -> List<Record> {
  claim if succeeds {
    result.map(record => some(record)) == Record.decode.calls.map(call => call.result)
  }

  var all = List<Record>()
  @visit_until_bad_block(edit view, (_, encoded) => all.push(Record.decode(encoded.bytes)))

  // A name such as "../x" would lead astray whoever makes a path of it.
  if not all.all(record => records.is_valid_name(record.name)) {
    fail Error.damaged("a name isn't valid")
  }

  all
}

// Offers each block's number and records to `search`, until it finds something. It fails at the
// first request that has a bad block.
fn Directory.scan_until_bad_block(
  self,
  edit view: View,
  search: fn(Size, [u8]) -> Slot? fails Error,
) -> Slot? {
  var buffer = List.filled(min(@block_count, blocks_per_request) * block_size, u8(0))
  for first in 0..@block_count by blocks_per_request {
    count = min(blocks_per_request, @block_count - first)
    trees.read(edit view, @tree, first * block_size, edit buffer[..count * block_size])
    for at in 0..count {
      packed = packing.packed_in(buffer[at * block_size..][..block_size])
      if search(first + at, packed) is some(slot) { return slot }
    }
  }

  none
}

// Visits each record, with the number of its block, or fails if any block is bad.
fn Directory.visit_until_bad_block(self, edit view: View, visit: fn(Size, Encoded) fails Error) {
  _ = @scan_until_bad_block(edit view, (block, packed) => {
    for encoded in records_in(packed) { visit(block, encoded) }
    none
  })
}
