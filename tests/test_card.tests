// A card that counts what's asked of it, and that a test can tamper with.

import hytte/device { Card, block_size }

pub data TestCard {
  size: Size,
  blocks: Map<Int, List<u8>> = Map(),
  is_write_protected: Bool = false,
  blocks_read: Int = 0,
  blocks_written: Int = 0,
}

pub TestCard is Card {
  fn block_count(self) -> Size { @size }

  fn read(edit self, first_block: Size, edit into: [u8]) -> Card.read {
    if first_block + into.size / block_size > @size { return :failed }

    into.fill(0)
    for at in 0..into.size by block_size {
      @blocks_read += 1
      if @blocks.get(first_block + at / block_size) is some(block) {
        into[at..at + block_size].copy_from(block)
      }
    }

    :done
  }

  fn write(edit self, first_block: Size, data: [u8]) -> Card.write {
    if first_block + data.size / block_size > @size { panic("a write is off the card") }
    if @is_write_protected { return :write_protected }

    for at in 0..data.size by block_size {
      @blocks_written += 1
      @blocks[first_block + at / block_size] = data[at..at + block_size]
    }

    :done
  }

  fn flush(self) -> Card.flush { :done }
}

pub fn TestCard.reset_counts(edit self) { (@blocks_read, @blocks_written) = (0, 0) }

pub fn TestCard.flip_a_bit(edit self, block: Int) {
  if edit @blocks.get(block) is some(bytes) { bytes[100] ^= 1 }
}
