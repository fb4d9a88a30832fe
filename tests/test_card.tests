// A card that counts what's asked of it, and that a test can tamper with.

import random { Rng }
import hytte/device { Card, block_size }

pub data TestCard {
  size: Size,
  blocks: Map<Int, List<u8>> = Map(),
  is_write_protected: Bool = false,
  blocks_read: Int = 0,
  blocks_written: Int = 0,
  requests_left: Int? = none,  // Writes and flushes fail once this reaches 0.
  reads_left: Int? = none,     // Reads fail once this does.
  unreadable_block: Int? = none,
  before_flush: Map<Int, List<u8>> = Map(),  // What each unflushed block used to hold.
}

pub TestCard is Card {
  fn block_count(self) -> Size { @size }

  fn read(edit self, first_block: Size, edit into: [u8]) -> Card.read {
    if first_block + into.size / block_size > @size { panic("a read is off the card") }
    if @reads_left == 0 { return :failed }

    @reads_left = @reads_left.map(left => left - 1)
    into.fill(0)
    for at in 0..into.size by block_size {
      if @unreadable_block == first_block + at / block_size { return :failed }

      @blocks_read += 1
      if @blocks.get(first_block + at / block_size) is some(block) {
        into[at..at + block_size].copy_from(block)
      }
    }

    :done
  }

  fn write(edit self, first_block: Size, data: [u8]) -> Card.write {
    if first_block + data.size / block_size > @size { panic("a write is off the card") }
    if @is_write_protected { return :write_protected }
    if not @accepts_request() { return :failed }

    for at in 0..data.size by block_size {
      @blocks_written += 1
      block = first_block + at / block_size
      if not @before_flush.has(block) {
        @before_flush[block] = @blocks.get(block) else List.filled(block_size, u8(0))
      }

      @blocks[block] = data[at..at + block_size]
    }

    :done
  }

  fn flush(edit self) -> Card.flush {
    if not @accepts_request() { return :failed }
    @before_flush.clear()
    :done
  }
}

fn TestCard.accepts_request(edit self) -> Bool {
  if @requests_left == 0 { return false }
  @requests_left = @requests_left.map(left => left - 1)
  true
}

// Another card with the same blocks, and none of this one's faults or counts.
pub fn TestCard.clone(self) -> TestCard { TestCard { size: @size, blocks: @blocks } }

// Each block that wasn't flushed is kept, lost or torn.
pub fn TestCard.pull_out(edit self, edit rng: Rng) {
  for block, earlier in replace(edit @before_flush, Map()) {
    kept = [block_size, 0, 512][rng.below(3)]
    edit bytes = @blocks.get(block) else panic("it was written")
    bytes[kept..].copy_from(earlier[kept..])
  }
}

pub fn TestCard.reset_counts(edit self) { (@blocks_read, @blocks_written) = (0, 0) }

pub fn TestCard.flip_a_bit(edit self, block: Int) {
  if edit @blocks.get(block) is some(bytes) { bytes[100] ^= 1 }
}
