// A pointer that leads past the volume's end is damage, and the card is never asked to follow it.

import hytte { Generation }
import hytte/device { Card }
import ../layout/pointer { Pointer, Tree }
import ../storage/blocks
import ../storage/transactions { Transaction }
import ./forgery { forge_record }
import ./helpers { fresh, make_album, photo }
import ./test_card { TestCard }

test "a root that's off the card is damage" with Card = TestCard { size: 2000 } {
  fresh(:first).write("a", "x")
  target = each(u32(2000), 1_000_000)
  for number in 0..2 {
    var header = blocks.read(number, 1)
    header.store_le32(144, target)
    blocks.seal(edit header)
    blocks.write(number, header)
  }

  volume = hytte.mount(each(Generation.all))
  expect volume.list("") fails :damaged(_)
  expect volume.read("a") fails :damaged(_)
  expect volume.write("b", "x") fails :damaged(_)
  expect Card.read.calls.all(call => call.args.first_block < 2000)
}

// Every checksum is right, since the blocks that it leads to are blank. They lie side by side
// under one node, or if there's just one, it's the tree's root.
fn tree_over(edit tx: Transaction, numbers: [u32]) -> Tree {
  var node = blocks.zeros(1)
  pointers = numbers.map(block => Pointer { block, checksum: blocks.checksum(node) })
  if pointers.size == 1 { return Tree { root: pointers[0], height: each(0, 1) } }

  for slot, pointer in pointers { pointer.store(edit node, slot * 8) }
  Tree { root: tx.add_block(node), height: 1 }
}

test "no call follows a pointer past the volume's end, even on a larger card"
    with Card = TestCard { size: 200 } {
  frame = fresh(:first)
  make_album(frame, "jul", 30)
  frame.write("film", "")
  frame.resize("film", 3 * 4096)
  Card.size = each(200, 400)

  choices: List<List<u32>> = [[200], [0xffff_ffff], [198, 199, 200], [199, 200, 201]]
  numbers = choices[each(0..choices.size)]
  for name in ["film", "jul"] {
    forge_record(:first, name, (edit tx, edit record) => record.tree = tree_over(edit tx, numbers))
  }

  volume = hytte.mount(each(Generation.all))
  expect volume.read("film") fails :damaged(_)
  expect volume.copy_file("film", "kopi") fails :damaged(_)
  expect volume.write_at("film", 1, List.filled(2 * 4096, u8(1))) fails :damaged(_)
  expect volume.remove("film") fails :damaged(_)
  expect volume.list("jul") fails :damaged(_)
  expect volume.stat(photo("jul", 29)) fails :damaged(_)
  expect Card.read.calls.all(call => call.args.first_block < 200)
}

test "an index that's off the card is passed over" with Card = TestCard { size: 200 } {
  camera = fresh(:second, [:directory_indexes])
  make_album(camera, "jul", 30)

  forge_record(:first, "jul", (edit tx, edit album) => {
    field = copy album.fields.get(0x8001) else panic("it has an index")
    _ = album.fields.set(0x8001, tree_over(edit tx, [200]).encode() + field[9..])
  })

  expect camera.index_state("jul") == :current
  camera.write(photo("jul", 29), "x")
  expect camera.read(photo("jul", 29)) == "x".bytes
}
