// A pointer that leads past the volume's end is damage, and the card is never asked to follow it.

import hytte { Generation }
import hytte/device { Card }
import ../storage/blocks
import ./helpers { fresh }
import ./test_card { TestCard }

test "a root that's off the card is damage" with Card = TestCard { size: 2000 } {
  fresh(:first).write("a", "x")
  target = each(u32(2000), 1_000_000)
  for number in 0..2 {
    var header = blocks.read(number, 1)
    header.store_le32(144, target)
    blocks.seal(edit header)
    blocks.write(number, header)
  }

  volume = hytte.mount(each(Generation.all))
  expect volume.list("") fails :damaged(_)
  expect volume.read("a") fails :damaged(_)
  expect volume.write("b", "x") fails :damaged(_)
  expect Card.read.calls.all(call => call.args.first_block < 2000)
}
