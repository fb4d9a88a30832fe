// A volume as one call of one driver sees it. Nothing here can write to the card.

import ../device { Card, block_size }
import ../failure { Error }
import ../layout/features { Feature, Generation }
import ../layout/pointer { Pointer }
import ./blocks
import ./headers { Header }

const max_cached_blocks = 1024

// It's dropped when the call ends, so nothing is remembered across another driver's turn.
pub type View {
  pub readonly generation: Generation,
  pub readonly header: Header,
  pub readonly uses_indexes: Bool,
  cache: Map<Pointer, List<u8>> = Map(),
  internal unwritten: Map<u32, List<u8>> = Map(),  // A transaction's new blocks.
}
  claim if @generation is :first { not @uses_indexes }
  claim every pointer, block in @cache { blocks.checksum(block) == pointer.checksum }

  // Wherever a pointer leads, the card is only asked for the volume's own blocks.
  claim every pub method {
    before Card.read(first, into) { first * 4096 + into.size <= old @header.block_count * 4096 }
  }

pub fn View.new(generation: Generation, take header: Header) -> View {
  uses_indexes = generation.knows(:directory_indexes) and header.flags.has(:directory_indexes)
  View { generation, header, uses_indexes }
}

pub fn View.open(generation: Generation) -> View {
  View.new(generation, headers.read_for_question(generation))
}

// Whether the volume has the feature turned on, and this driver knows it.
pub fn View.supports(self, feature: Feature) -> Bool {
  @generation.knows(feature) and @header.flags.has(feature)
}

// From here on, directories are treated as the first generation treats them.
pub fn View.ignore_indexes(edit self) { @uses_indexes = false }

pub fn View.read_block(edit self, pointer: Pointer) -> List<u8> {
  claim if succeeds and not pointer.is_hole() { blocks.checksum(result) == pointer.checksum }

  if pointer.is_hole() { return blocks.zeros(1) }
  if not @has_block(pointer.block) { fail Error.damaged("a pointer leads outside the volume") }

  if @unwritten.get(pointer.block) is some(block) {
    verify(pointer, block)  // If the bitmap is wrong, an older pointer may lead here too.
    return block
  }

  if @cache.get(pointer) is some(block) { return block }

  block = blocks.read(pointer.block, 1)
  verify(pointer, block)
  if @cache.size >= max_cached_blocks { @cache.clear() }
  @cache[pointer] = block
  block
}

// Returns none if the card gave the block back, and it fails its checksum.
pub fn View.read_unless_decayed(edit self, pointer: Pointer) -> List<u8>? {
  claim if succeeds and result is none {
    last Card.read(number, block) returned :done
      and number == pointer.block
      and blocks.checksum(block) != pointer.checksum
  }

  // Only a block on the card can decay. If one that's held in memory doesn't match, it has another
  // owner.
  if not @is_on_card(pointer) { return @read_block(pointer) }

  some(@read_block(pointer)) catch :damaged(_) { none }
}

// Reads blocks that lie side by side with one request, straight into the caller's memory.
pub fn View.read_blocks(edit self, pointers: [Pointer], edit into: [u8]) {
  require into.size == pointers.size * block_size

  var start = 0
  while start < pointers.size {
    first = pointers[start]
    var end = start + 1
    if @is_on_card(first) {
      while pointers.get(end) is some(next)
          and Int(next.block) == first.block + (end - start)
          and @is_on_card(next) {
        end += 1
      }

      blocks.read_into(first.block, edit into[start * block_size..end * block_size])
      for at in start..end {
        verify(pointers[at], into[at * block_size..(at + 1) * block_size])
      }
    } else {
      into[start * block_size..end * block_size].copy_from(@read_block(first))
    }

    start = end
  }
}

fn View.is_on_card(self, pointer: Pointer) -> Bool {
  not pointer.is_hole() and @has_block(pointer.block) and not @unwritten.has(pointer.block)
}

fn View.has_block(self, block: u32) -> Bool { block < @header.block_count }

fn verify(pointer: Pointer, block: [u8]) {
  if blocks.checksum(block) != pointer.checksum {
    fail Error.damaged("block {pointer.block} fails its checksum")
  }
}
