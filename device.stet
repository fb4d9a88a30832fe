// The block device under a volume, and one that lives in memory.

pub module

pub const block_size = 4096

// The driver only asks for whole blocks that are on the card. A power cut may lose or tear any
// write since the last flush, but has to leave other blocks alone.
pub port Card {
  block_count() readonly -> Size
  read(first_block: Size, edit into: [u8]) within forever -> done | failed
  write(first_block: Size, data: [u8]) keeps within forever -> done | write_protected | failed
  flush() keeps within forever -> done | failed
}

// A blank card that takes memory only for the blocks that are written.
pub type MemoryCard { block_count: Size, blocks: Map<Int, List<u8>> }

pub fn MemoryCard.new(block_count: Size) -> MemoryCard { MemoryCard { block_count, blocks: Map() } }

MemoryCard is Equal

pub MemoryCard is Card {
  fn block_count(self) -> Size { @block_count }

  fn read(self, first_block: Size, edit into: [u8]) -> Card.read {
    if not @has_blocks(first_block, into.size) { return :failed }

    for at in 0..into.size by block_size {
      edit part = into[at..at + block_size]
      match @blocks.get(first_block + at / block_size) {
        some(block) => part.copy_from(block)
        none => part.fill(0)
      }
    }

    :done
  }

  fn write(edit self, first_block: Size, data: [u8]) -> Card.write {
    if not @has_blocks(first_block, data.size) { return :failed }

    for at in 0..data.size by block_size {
      @blocks[first_block + at / block_size] = data[at..at + block_size]
    }

    :done
  }

  fn flush(self) -> Card.flush { :done }
}

fn MemoryCard.has_blocks(self, first_block: Size, byte_count: Size) -> Bool {
  byte_count % block_size == 0 and first_block + byte_count / block_size <= @block_count
}
