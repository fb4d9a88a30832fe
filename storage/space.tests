import /device { Card, MemoryCard }
import /layout/features { Flags }

with Card = MemoryCard.new(100_000)

fn blank(block_count: u32) -> Header { Header { flags: Flags {}, block_count } }

test "every block is handed out once, across pages, and then the card is full" {
  var space = Space.new(blank(100_000)), next = 10
  while next < 100_000 {
    run = space.allocate(5000)
    expect run.first == next and 1 <= run.count <= 5000
    next += run.count
  }

  expect next == 100_000
  expect space.allocate(1) fails :full
}

test "a freed block is reused at once only if the card doesn't need it" {
  var header = blank(16), space = Space.new(header)
  expect space.allocate(99) == Run { first: 4, count: 12 }
  space.free(7)
  expect space.allocate(2) == Run { first: 7, count: 1 }
  space.save(edit header)

  space = Space.new(header)
  space.free(5)
  expect space.allocate(1) fails :full
  space.save(edit header)

  space = Space.new(header)
  expect space.allocate(2) == Run { first: 5, count: 1 }
}

test "saving leaves the old header's bitmap as it was" {
  var header = blank(16), space = Space.new(header)
  _ = space.allocate(1)
  space.save(edit header)

  earlier = header
  space = Space.new(header)
  _ = space.allocate(11)
  space.save(edit header)

  space = Space.new(earlier)
  expect space.allocate(99) == Run { first: 5, count: 11 }
}

test "only a block that's in use can be freed" {
  var space = Space.new(blank(16))
  expect space.free(each(0, 3, 4, 16)) fails :damaged(_)
}
