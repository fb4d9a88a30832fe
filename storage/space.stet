// The bitmap of blocks in use, as one change sees it.

import ../failure { Error }
import ./blocks
import ./headers { Header, header_copies }

const bits_per_page = blocks.seal_at * 8

// `before` is what the card has. A block that it shows in use isn't handed out even once it's
// freed, since a power cut would bring back the header that needs it.
type Page { before: List<u8>, after: List<u8> }

pub type Space {
  first_block: Int,
  pub readonly capacity: Int,
  pub readonly used: Int,
  pub readonly available: Int,  // Leaves out the blocks that only this change has freed.
  search_from: Int,
  started_pages: Int,
  page_sides: List<u8>,
  pages: Map<Int, Page> = Map(),
}

// Blocks that lie side by side.
pub data Run { first: Int, count: Int }

// The number of blocks after the headers and the bitmap.
pub fn capacity_of(header: Header) -> Int {
  block_count = Int(header.block_count)
  block_count - header_copies - 2 * block_count.ceil_div(bits_per_page)
}

pub fn Space.new(header: Header) -> Space {
  capacity = capacity_of(header)
  started_pages = Int(header.started_pages)
  if header.used_blocks > capacity or header.search_from > started_pages * bits_per_page {
    fail Error.damaged("the header's counts are impossible")
  }

  Space {
    first_block: header.block_count - capacity,
    capacity,
    used: header.used_blocks,
    available: capacity - header.used_blocks,
    search_from: header.search_from,
    started_pages,
    page_sides: header.page_sides,
  }
}

// Takes from 1 to `wanted` blocks. The search goes round the card, which spreads the wear.
pub fn Space.allocate(edit self, wanted: Int) -> Run {
  require wanted >= 1

  if @available == 0 { fail Error.full }

  // The page where the search begins may need a second look, from its start.
  for _ in 0..=@capacity.ceil_div(bits_per_page) {
    if @search_from >= @capacity { @search_from = 0 }
    if @allocate_in_page(min(wanted, @available)) is some(run) { return run }
  }

  fail Error.damaged("the bitmap has fewer free blocks than the header says")
}

fn Space.allocate_in_page(edit self, wanted: Int) -> Run? {
  number = @search_from / bits_per_page
  base = number * bits_per_page
  limit = min(bits_per_page, @capacity - base)
  @load(number)
  edit page = @pages.get(number) else panic("the page was just loaded")

  start = page.next_free(@search_from - base, limit)
  var end = start
  while end < limit and end - start < wanted and page.is_free(end) {
    flip_bit(edit page.after, end)
    end += 1
  }

  @search_from = base + end
  if start == end {
    // On a large card that's nearly full, keeping these would hold the whole bitmap in memory.
    if page.after == page.before and number < @started_pages { _ = @pages.swap_remove(number) }
    return none
  }

  @used += end - start
  @available -= end - start
  Run { first: @first_block + base + start, count: end - start }
}

pub fn Space.free(edit self, block: u32) {
  position = block - @first_block
  if not (0 <= position < @capacity) { fail Error.damaged("a pointer leads outside the volume") }

  number = position / bits_per_page
  bit = position % bits_per_page
  @load(number)
  edit page = @pages.get(number) else panic("the page was just loaded")
  if @used == 0 or not has_bit(page.after, bit) {
    fail Error.damaged("a pointer leads to a free block")
  }

  flip_bit(edit page.after, bit)
  @used -= 1
  if not has_bit(page.before, bit) { @available += 1 }
}

// Writes each changed page over its idle copy, and has `header` switch to those.
pub fn Space.save(edit self, edit header: Header) {
  for number, edit page in @pages {
    if page.after == page.before and number < @started_pages { continue }

    flip_bit(edit header.page_sides, number)
    blocks.seal(edit page.after)
    blocks.write(page_block(header.page_sides, number), page.after)
    header.started_pages = max(header.started_pages, u32(number + 1))
  }

  header.used_blocks = u32(@used)
  header.search_from = u32(@search_from)
}

fn Space.load(edit self, number: Int) {
  if @pages.has(number) { return }

  var bits = blocks.zeros(1)
  if number < @started_pages {
    blocks.read_into(page_block(@page_sides, number), edit bits)
    if not blocks.is_sealed(bits) { fail Error.damaged("the bitmap fails its checksum") }
  }

  @pages[number] = Page { before: bits, after: bits }
}

fn page_block(page_sides: [u8], number: Int) -> Int {
  header_copies + 2 * number + Int(has_bit(page_sides, number))
}

// Returns `limit` if nothing before it is free.
fn Page.next_free(self, from: Int, limit: Int) -> Int {
  var bit = from
  while bit < limit {
    word_at = bit / 32 * 4
    free = ~(@before.load_le32(word_at) | @after.load_le32(word_at)) >> (bit % 32)
    if free != 0 { return min(bit + free.trailing_zeros(), limit) }
    bit += 32 - bit % 32
  }

  limit
}

fn Page.is_free(self, bit: Int) -> Bool { not has_bit(@before, bit) and not has_bit(@after, bit) }

fn has_bit(bits: [u8], bit: Int) -> Bool { ((bits[bit / 8] >> (bit % 8)) & 1) == 1 }

fn flip_bit(edit bits: [u8], bit: Int) { bits[bit / 8] ^= u8(1) << (bit % 8) }
