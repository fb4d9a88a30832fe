// The driver's only calls to the card, with the card's refusals turned into failures.

import crc
import ../device { Card, block_size }
import ../failure { Error }

// A block that no pointer leads to ends with its own checksum.
pub const seal_at = block_size - 4

pub fn checksum(block: [u8]) -> u32 { crc.crc32c(0, block) }

pub fn seal(edit block: [u8]) { block.store_le32(seal_at, checksum(block[..seal_at])) }

pub fn is_sealed(block: [u8]) -> Bool { block.load_le32(seal_at) == checksum(block[..seal_at]) }

pub fn zeros(count: Int) -> List<u8> { List.filled(count * block_size, u8(0)) }

pub fn count_on_card() -> Size { Card.block_count() }

pub fn read(first_block: Size, count: Size) -> List<u8> {
  var bytes = zeros(count)
  read_into(first_block, edit bytes)
  bytes
}

pub fn read_into(first_block: Size, edit into: [u8]) {
  if Card.read(first_block, edit into) is not :done { fail Error.card_failed }
}

pub fn write(first_block: Size, data: [u8]) {
  match Card.write(first_block, data) {
    :done => {}
    :write_protected => fail Error.write_protected
    :failed | :timed_out | :canceled | :malformed => fail Error.card_failed
  }
}

pub fn flush() {
  if Card.flush() is not :done { fail Error.card_failed }
}

// A flush has succeeded since each write so far.
pub spec fn is_flushed() -> Bool {
  after Card.write(_, _) returned _ { Card.flush returned :done }
}
