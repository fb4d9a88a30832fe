// The bytes of one of a directory's blocks. It has the total length of its records, and then the
// records side by side, which are called `packed` here and in the driver.

import ../device { block_size }
import ../failure { Error }
import ./fields { two_bytes }
import ./records { Record }

const records_at = 2
pub const room_in_block = block_size - records_at

pub spec fn is_block_of(block: [u8], packed: [u8]) -> Bool {
  block.size == 4096 and (two_bytes(packed.size) + packed).is_prefix_of(block)
}

pub fn packed_in(block: [u8]) -> [u8] {
  require block.size == block_size

  size = Int(block.load_le16(0))
  if not (1 <= size <= room_in_block) { fail Error.damaged("a directory's block is malformed") }
  block[records_at..records_at + size]
}

// `block` has to start as zeros.
pub fn store(packed: [u8], edit block: [u8]) {
  require packed.size <= room_in_block and block.size == block_size

  block.store_le16(0, u16(packed.size))
  block[records_at..records_at + packed.size].copy_from(packed)
}

// Fills one block after another, and returns what each has packed.
pub fn pack(all: [Record]) -> List<List<u8>> {
  claim result.flat_map(packed => packed) == all.flat_map(record => record.encoding())

  var blocks = List<List<u8>>()
  for at, record in all {
    invariant blocks.flat_map(packed => packed) == all[..at].flat_map(done => done.encoding())

    bytes = record.encode()
    if edit blocks.last() is some(last) and last.size + bytes.size <= room_in_block {
      last.extend(bytes)
    } else {
      blocks.push(bytes)
    }
  }

  blocks
}

// A record that hasn't been decoded, and where it starts among the packed ones.
pub data Encoded { from: Size, bytes: [u8] }

pub fn Encoded.to(self) -> Size { @from + @bytes.size }

pub fn Encoded.name(self) -> [u8] { records.name_of(@bytes) }

// Steps through packed records, and fails when it comes to one with the wrong length.
pub fn records_in(packed: [u8]) -> Cursor { Cursor { packed, at: 0 } }

pub type Cursor { packed: [u8], at: Size }

pub Cursor is Iterator {
  fn next(edit self) -> Encoded? fails Error {
    from = @at
    if from >= @packed.size { return none }

    @at += records.length_of(@packed[from..])
    Encoded { from, bytes: @packed[from..@at] }
  }
}
