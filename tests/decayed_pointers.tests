// A block of pointers that has decayed doesn't stop a change that discards all that's below it.

import hytte { Generation }
import hytte/device { Card }
import ../driver/paths
import ../layout/pointer { Pointer, Tree }
import ../layout/records { Record }
import ../storage/blocks
import ../storage/views { View }
import ./helpers { fresh, names_in, picture, used_blocks }
import ./test_card { TestCard }

with Card = TestCard { size: 4000 }

const mib = 1 << 20

fn sevens(size: Size) -> List<u8> { List.filled(size, u8(7)) }

fn record_of(name: Str) -> Record {
  var view = View.open(:third)
  paths.find(edit view, [name]).record else panic("{name} is missing")
}

fn field_tree(name: Str, tag: u16) -> Tree {
  Tree.decode(record_of(name).fields.get(tag) else panic("{name} lacks the field"))
}

// Returns the block of pointers that covers the film from 2 MiB to 4 MiB.
fn write_photo_and_film() -> Int {
  frame = fresh(:first)
  frame.write("photo", "p")
  frame.write("film", sevens(6 * mib))
  expect used_blocks() == 1542
  Pointer.load(blocks.read(record_of("film").tree.root.block, 1), 8).block
}

test "a decayed film can be removed, and the blocks below the decay stay in use" {
  Card.flip_a_bit(write_photo_and_film())
  volume = hytte.mount(each(Generation.all))
  volume.remove("film")
  expect used_blocks() == 514 and volume.read("photo") == "p".bytes
}

test "a decayed film can be replaced" {
  Card.flip_a_bit(write_photo_and_film())
  frame = hytte.mount(:first)
  frame.write("film", "x")
  expect frame.read("film") == "x".bytes and used_blocks() == 515
}

test "a film can be cut short of its decay" {
  Card.flip_a_bit(write_photo_and_film())
  frame = hytte.mount(:first)
  size = each(0, mib, 2 * mib)
  frame.resize("film", size)
  expect frame.read("film") == sevens(size)
}

test "the decayed part of a film can be written over" {
  Card.flip_a_bit(write_photo_and_film())
  frame = hytte.mount(:first)
  frame.write_at("film", 2 * mib, picture(1, 2 * mib))
  expect frame.read("film") == sevens(2 * mib) + picture(1, 2 * mib) + sevens(2 * mib)
  expect used_blocks() == 1542 + 512
}

test "a change that would keep some of the decayed part fails, and changes nothing" {
  Card.flip_a_bit(write_photo_and_film())
  frame = hytte.mount(:first)
  Card.reset_counts()
  for size in [2 * mib + 1, 3 * mib, 4 * mib - 1] {
    expect frame.resize("film", size) fails :damaged(_)
  }

  expect frame.write_at("film", 2 * mib, sevens(2 * mib - 1)) fails :damaged(_)
  expect frame.write_at("film", 2 * mib + 1, sevens(4 * mib)) fails :damaged(_)
  expect Card.blocks_written == 0
}

test "a read that the card fails isn't taken for decay" {
  Card.unreadable_block = write_photo_and_film()
  frame = hytte.mount(:first)
  expect frame.remove("film") fails :card_failed
  expect frame.write("film", "x") fails :card_failed
  expect frame.resize("film", mib) fails :card_failed
  expect frame.write_at("film", 2 * mib, sevens(2 * mib)) fails :card_failed
  expect used_blocks() == 1542
}

test "an empty directory can be removed though its index has decayed" {
  laptop = fresh(:third, [:directory_indexes])
  laptop.make_directory("album")
  for number in 0..1000 { laptop.write("album/{number}", "") }
  for number in 0..999 { hytte.mount(:first).remove("album/{number}") }

  index = field_tree("album", 0x8001)
  expect index.height == 1
  Card.flip_a_bit(index.root.block)

  volume = hytte.mount(each(Generation.all))
  expect volume.remove("album") fails :not_empty
  hytte.mount(:first).remove("album/999")
  volume.remove("album")
  expect names_in(volume, "") == []
}
