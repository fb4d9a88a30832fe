import ../device { Card, MemoryCard }
import ../layout/pointer { hole }

with Card = MemoryCard.new(2000)

fn filled(byte: u8) -> List<u8> { List.filled(block_size, byte) }

test "blocks read the same before and after the commit" {
  headers.format(Flags {})
  var tx = Transaction.begin(:first)
  pointers = tx.add_blocks(filled(1) + filled(2)) + [tx.add_block(filled(3)), hole]
  expected = filled(1) + filled(2) + filled(3) + filled(0)

  var bytes = blocks.zeros(4)
  tx.view.read_blocks(pointers, edit bytes)
  expect bytes == expected

  tx.commit()
  var view = View.open(:first)
  bytes.fill(9)
  view.read_blocks(pointers, edit bytes)
  expect bytes == expected and view.header.used_blocks == 3
}

test "a change with more blocks than are held in memory loses none" {
  headers.format(Flags {})
  var tx = Transaction.begin(:first), pointers = List<Pointer>()
  for i in 0..1100 { pointers.push(tx.add_block(filled(u8.wrap(i)))) }
  tx.commit()

  var view = View.open(:first)
  for i, pointer in pointers { expect view.read_block(pointer) == filled(u8.wrap(i)) }
}

test "a held block that's freed isn't written over its next owner" with Card = MemoryCard.new(16) {
  headers.format(Flags {})
  var tx = Transaction.begin(:first)
  held = tx.add_block(filled(1))
  tx.free_block(held)
  pointers = tx.add_blocks(List.filled(12 * block_size, u8(2)))
  expect pointers[11].block == held.block
  for pointer in pointers[..room_to_shorten] { tx.free_block(pointer) }
  tx.commit()

  var view = View.open(:first)
  for pointer in pointers { expect view.read_block(pointer) == filled(2) }
}

test "an abandoned change takes no space" {
  headers.format(Flags {})
  var tx = Transaction.begin(:first)
  _ = tx.add_blocks(filled(1))
  expect View.open(:first).header.used_blocks == 0
}

test "a block that has decayed is reported" {
  headers.format(Flags {})
  var tx = Transaction.begin(:first)
  pointer = tx.add_block(filled(1))
  tx.commit()
  blocks.write(pointer.block, filled(2))

  var view = View.open(:first), bytes = blocks.zeros(1)
  expect view.read_block(pointer) fails :damaged(_)
  expect view.read_blocks([pointer], edit bytes) fails :damaged(_)
}

test "a driver that may only read can't begin a change" {
  headers.format(Flags.of([:wide_sizes]))
  expect Transaction.begin(:first) fails :read_only
}
