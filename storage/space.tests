import ../device { Card, MemoryCard }
import ../layout/features { Flags }

with Card = MemoryCard.new(100_000)

fn blank(block_count: u32) -> Header { Header { flags: Flags {}, block_count } }

test "every block is handed out once, across pages, and then the card is full" {
  var space = Space.new(blank(100_000)), next = 10
  while next < 100_000 {
    run = space.allocate(5000)
    expect run.first == next and 1 <= run.count <= 5000
    next += run.count
  }

  expect next == 100_000
  expect space.allocate(1) fails :full
}

test "a freed block is reused at once only if the card doesn't need it" {
  var header = blank(16), space = Space.new(header)
  expect space.allocate(99) == Run { first: 4, count: 12 }
  space.free(7)
  expect space.allocate(2) == Run { first: 7, count: 1 }
  space.save(edit header)

  space = Space.new(header)
  space.free(5)
  expect space.allocate(1) fails :full
  space.save(edit header)

  space = Space.new(header)
  expect space.allocate(2) == Run { first: 5, count: 1 }
}

test "a run stops short of a freed block that the card still needs" {
  var header = blank(16), space = Space.new(header)
  _ = space.allocate(99)
  for block in [u32(5), 9] { space.free(block) }
  space.save(edit header)

  space = Space.new(header)
  space.free(6)
  expect space.allocate(2) == Run { first: 5, count: 1 }
  expect space.allocate(2) == Run { first: 9, count: 1 }
}

test "saving leaves the old header's bitmap as it was" {
  var header = blank(16), space = Space.new(header)
  _ = space.allocate(1)
  space.save(edit header)

  earlier = header
  space = Space.new(header)
  _ = space.allocate(11)
  space.save(edit header)

  space = Space.new(earlier)
  expect space.allocate(99) == Run { first: 5, count: 11 }
}

test "only a block that's in use can be freed" {
  var space = Space.new(blank(16))
  expect space.free(each(0, 3, 4, 16)) fails :damaged(_)
}

test "the search goes round to a lone free block, and keeps no full page" {
  var header = blank(100_000), space = Space.new(header)
  while space.available > 0 { _ = space.allocate(100_000) }
  space.free(99_000)
  space.save(edit header)

  space = Space.new(header)
  expect space.allocate(9) == Run { first: 99_000, count: 1 } and space.pages.size == 1
}

test "a page that has decayed hands out nothing" {
  var header = blank(16), space = Space.new(header)
  _ = space.allocate(1)
  space.save(edit header)
  blocks.write(page_block(header.page_sides, 0), blocks.zeros(1))

  space = Space.new(header)
  expect space.allocate(1) fails :damaged(_)
}
