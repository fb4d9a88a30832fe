// A block of pointers that has decayed doesn't stop a change that discards all that's below it.

import hytte { Feature, Generation }
import hytte/device { Card }
import ../layout/pointer { Pointer, Tree }
import ../storage/blocks
import ./audit { audit }
import ./future
import ./helpers { field_tree, fresh, names_in, picture, record_of, sevens, used_blocks }
import ./test_card { TestCard }

with Card = TestCard { size: 4000 }

const mib = 1 << 20

// Returns the block of pointers that covers the film from 2 MiB to 4 MiB.
fn write_photo_and_film() -> Int {
  frame = fresh(:first)
  frame.write("photo", "p")
  frame.write("film", sevens(6 * mib))
  expect used_blocks() == 1542
  Pointer.load(blocks.read(record_of("film").tree.root.block, 1), 8).block
}

test "a decayed film can be removed, and the blocks below the decay stay in use" {
  Card.flip_a_bit(write_photo_and_film())
  volume = hytte.mount(each(Generation.all))
  volume.remove("film")
  expect used_blocks() == 514 and volume.read("photo") == "p".bytes
}

test "a decayed film can be replaced" {
  Card.flip_a_bit(write_photo_and_film())
  frame = hytte.mount(:first)
  frame.write("film", "x")
  expect frame.read("film") == "x".bytes and used_blocks() == 515
}

test "a film can be cut short of its decay" {
  Card.flip_a_bit(write_photo_and_film())
  frame = hytte.mount(:first)
  size = each(0, mib, 2 * mib)
  frame.resize("film", size)
  expect frame.read("film") == sevens(size)
}

test "the decayed part of a film can be written over" {
  Card.flip_a_bit(write_photo_and_film())
  frame = hytte.mount(:first)
  frame.write_at("film", 2 * mib, picture(1, 2 * mib))
  expect frame.read("film") == sevens(2 * mib) + picture(1, 2 * mib) + sevens(2 * mib)
  expect used_blocks() == 1542 + 512
}

test "a change that would keep some of the decayed part fails, and changes nothing" {
  Card.flip_a_bit(write_photo_and_film())
  frame = hytte.mount(:first)
  Card.reset_counts()
  for size in [2 * mib + 1, 3 * mib, 4 * mib - 1] {
    expect frame.resize("film", size) fails :damaged(_)
  }

  expect frame.write_at("film", 2 * mib, sevens(2 * mib - 1)) fails :damaged(_)
  expect frame.write_at("film", 2 * mib + 1, sevens(4 * mib)) fails :damaged(_)
  expect Card.blocks_written == 0
}

test "a read that the card fails isn't taken for decay" {
  Card.unreadable_block = write_photo_and_film()
  frame = hytte.mount(:first)
  expect frame.remove("film") fails :card_failed
  expect frame.write("film", "x") fails :card_failed
  expect frame.resize("film", mib) fails :card_failed
  expect frame.write_at("film", 2 * mib, sevens(2 * mib)) fails :card_failed
  expect used_blocks() == 1542
}

test "an empty directory can be removed though its index has decayed" {
  laptop = fresh(:third, [:directory_indexes])
  laptop.make_directory("album")
  for number in 0..1000 { laptop.write("album/{number}", "") }
  for number in 0..999 { hytte.mount(:first).remove("album/{number}") }

  index = field_tree("album", 0x8001)
  expect index.height == 1
  Card.flip_a_bit(index.root.block)

  volume = hytte.mount(each(Generation.all))
  expect volume.remove("album") fails :not_empty
  hytte.mount(:first).remove("album/999")
  volume.remove("album")
  expect names_in(volume, "") == []
}

// A block of pointers, with the bytes that it covers and every block below it.
data Node { block: Int, from: Int, to: Int, below: List<Int> }

// Adds the tree's blocks of pointers to `nodes`, and returns all of its blocks.
fn explore(tree: Tree, from: Int, edit nodes: List<Node>) -> List<Int> {
  if tree.root.is_hole() { return [] }

  block = Int(tree.root.block)
  if tree.height == 0 { return [block] }

  bytes = blocks.read(block, 1)
  step = 4096 * 512.pow(tree.height - 1)
  var below = List<Int>()
  for slot in 0..512 {
    lower = Tree { root: Pointer.load(bytes, slot * 8), height: tree.height - 1 }

    // allow(may-not-terminate): each call is one level lower.
    below.append(explore(lower, from + slot * step, edit nodes))
  }

  nodes.push(Node { block, from, to: from + 512 * step, below })
  below + [block]
}

fn nodes_of(tree: Tree) -> List<Node> {
  var nodes = List<Node>()
  _ = explore(tree, 0, edit nodes)
  nodes
}

// The worst that decay can do is to make a pointer lead to another file's block.
fn card_with_decay_in(node: Node) -> TestCard {
  var card = Card.clone()
  edit bytes = card.blocks.get(node.block) else panic("it's in use")
  record_of("photo").tree.root.store(edit bytes, 0)
  card
}

type Change = remove | write | shorten(Size) | write_at(from: Size, to: Size)

fn Change.make(self) {
  laptop = hytte.mount(:third)
  match self {
    :remove => laptop.remove("film")
    :write => laptop.write("film", picture(1, 5000))
    :shorten(size) => laptop.resize("film", size)
    :write_at(from, to) => laptop.write_at("film", from, picture(2, to - from))
  }
}

type Fate = discarded | partly_kept | untouched

fn Change.fate_of(self, node: Node, film_size: Size) -> Fate {
  (from, to) = match self {
    :remove | :write => (0, film_size)
    :shorten(size) => (size, film_size)
    :write_at(start, end) => (start, end)
  }

  if to <= node.from or from >= node.to { return :untouched }
  if from <= node.from and to >= min(node.to, film_size) { :discarded } else { :partly_kept }
}

test "whichever block of pointers decays, a change loses just what it discards below that block" {
  edge = each(1 << 21, 1 << 30, 1 << 39)
  film_size = edge + 5000
  laptop = fresh(:third, Feature.all)
  laptop.write("photo", picture(3, 600))
  laptop.write("film", "start")
  laptop.write_at("film", edge - 1, picture(4, 5001))

  var changes: List<Change> = [:remove, :write]
  for size in [0, 1, edge - 1, edge, edge + 1] { changes.push(:shorten(size)) }
  for from in edge - 1..=edge + 1 {
    for to in film_size - 1..=film_size + 1 { changes.push(:write_at(from, to)) }
  }

  for change in changes {
    var sound = Card.clone()
    with Card = edit sound { change.make() }
    before = audit()
    after = with Card = edit sound { audit() }

    for node in nodes_of(record_of("film").tree) {
      fate = change.fate_of(node, film_size)
      intact = blocks.read(node.block, 1)
      var card = card_with_decay_in(node)
      with Card = edit card {
        if fate is :partly_kept { expect change.make() fails :damaged(_) } else { change.make() }

        if fate is :discarded {
          expect audit(lost: node.below) == after
        } else {
          blocks.write(node.block, intact)
          expect audit() == if fate is :untouched { after } else { before }
        }
      }
    }
  }
}

test "a removal frees what it can of the decayed tree of an unknown field" {
  volume = fresh(each(Generation.all))
  volume.write("photo", "p")
  before = audit()
  volume.write("film", picture(1, 9000))
  future.add_field("film", 0x9000, "thumb")

  node = nodes_of(field_tree("film", 0x9000))[0]
  var card = card_with_decay_in(node)
  with Card = edit card {
    volume.remove("film")
    expect audit(lost: node.below) == before
  }
}
