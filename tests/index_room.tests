// An index that doesn't fit costs a change no writes.

import hytte { Generation, IndexState, Volume }
import xxh
import hytte/device { Card }
import ../layout/pointer { Tree }
import ../storage/trees
import ./audit { Item, audit }
import ./forgery { forge_record }
import ./helpers {
  fill_card, fresh, make_album, photo, photo_name, record_of, sevens, shorten_by_blocks,
  used_blocks,
}
import ./test_card { TestCard }

with Card = TestCard { size: 620 }

test "captions don't wear out a card that's too full for the index" {
  set_time_limit(120s)
  with Card = TestCard { size: 15_000 } {
    frame = fresh(:first, [:directory_indexes])
    make_album(frame, "DCIM", 5000, :camera)
    fill_card(frame, "film")
    shorten_by_blocks(frame, "film", each(10, 20, 30))

    Card.reset_counts()
    laptop = hytte.mount(:third)
    for number in 0..1000 {
      laptop.set_field(photo("DCIM", number, :camera), 0x4000, "Jul")
    }

    expect Card.blocks_written * 4096 <= 40 << 20

    laptop.remove("film")
    expect laptop.read(photo("DCIM", 0, :camera)) == "x".bytes
      and laptop.index_state("DCIM") == :current
  }
}

type Change = caption | create | overwrite | copy_in | copy_out | move_out | remove | make_directory

fn Change.make(self, volume: Volume) {
  match self {
    :caption => volume.set_field(photo("DCIM", 0, :camera), 0x4000, "Jul")
    :create => volume.write("DCIM/new", sevens(8 * 4096))
    :overwrite => volume.write("DCIM/clip", sevens(8 * 4096))
    :copy_in => volume.copy_file("best/clip", "DCIM/new")
    :copy_out => volume.copy_file("DCIM/clip", "new")
    :move_out => volume.rename(photo("DCIM", 0, :camera), "best/new")
    :remove => volume.remove("DCIM/clip")
    :make_directory => volume.make_directory("DCIM/new")
  }
}

data Outcome { written: Int, used: Int, index: IndexState, items: Map<Text, Item> }

// Returns none if the change doesn't fit.
fn Change.outcome(self, generation: Generation) -> Outcome? {
  var card = Card.clone()
  with Card = edit card {
    @make(hytte.mount(generation)) catch :full { return none }
    Outcome {
      written: Card.blocks_written,
      used: used_blocks(),
      index: hytte.mount(:third, read_only: true).index_state("DCIM"),
      items: audit(),
    }
  }
}

// The two albums' indexes take 5 blocks and 3.
test "however much room there is, a change only writes more than the frame's for an index it keeps" {
  set_time_limit(120s)
  frame = fresh(:first, [:directory_indexes])
  make_album(frame, "DCIM", 520, :camera)
  frame.make_directory("best")
  for number in 0..260 { frame.write("best/{number}", "") }
  for album in ["DCIM", "best"] { frame.write("{album}/clip", sevens(8 * 4096)) }

  fill_card(frame, "film")
  size = record_of("film").size
  change = each(Change.all)
  for spare in 0..=20 {
    frame.resize("film", size - spare * 4096)
    (plain, indexed) = (change.outcome(:first), change.outcome(:third))
    expect plain?.items == indexed?.items
    if plain is some(frames) and indexed is some(laptops) {
      expect laptops.written - frames.written <= laptops.used - frames.used + 1
      if change is :caption { expect (laptops.index is :current) == (spare >= 5) }
    }

    if spare == 20 { expect indexed?.index == :current }
  }
}

// Returns the laptop, once the frame has left two albums with no index. Each index takes 3 blocks.
fn laptop_with_two_albums(spare_blocks: Int) -> Volume {
  frame = fresh(:first, [:directory_indexes])
  for album in ["DCIM", "best"] { make_album(frame, album, 300, :camera) }
  fill_card(frame, "film")
  shorten_by_blocks(frame, "film", spare_blocks)
  hytte.mount(:third)
}

fn index_states(laptop: Volume) -> List<IndexState> {
  ["DCIM", "best"].map(album => laptop.index_state(album))
}

test "a change builds the indexes of all that it edited or none, and a lookup builds its own"
    with Card = TestCard { size: 2000 } {
  spare_blocks = each(4, 6)
  laptop = laptop_with_two_albums(spare_blocks)
  laptop.rename(photo("DCIM", 0, :camera), "best/ny.jpg")
  if spare_blocks == 6 {
    expect index_states(laptop) == [:current, :current]
  } else {
    expect index_states(laptop) == [:absent, :absent]
    expect laptop.read("best/ny.jpg") == "x".bytes
    expect index_states(laptop) == [:absent, :current]
  }
}

test "with room for just one index, a copy builds that of its original's directory"
    with Card = TestCard { size: 2000 } {
  laptop = laptop_with_two_albums(spare_blocks: 5)
  laptop.copy_file(photo("DCIM", 0, :camera), "best/ny.jpg")
  expect index_states(laptop) == [:current, :absent]
}

// FORMAT.md lets another driver fill a table further than these would.
fn give_crowded_index(count: Int) {
  var cells = List.filled(4096, u8(0))
  for number in 0..count {
    hash = xxh.xxh32(photo_name(number, :camera))
    var at = Int(hash % 512)
    while cells.load_le64(at * 8) != 0 { at = (at + 1) % 512 }
    cells.store_le64(at * 8, u64(hash) | (u64(number / 107 + 1) << 32))
  }

  forge_record(:first, "DCIM", (edit tx, edit album) => {
    var tree = Tree {}
    trees.write(edit tx, edit tree, 0, cells)
    field = concat([tree.encode(), album.revision.le_bytes(), u32(count).le_bytes(), [u8(9)]])
    _ = album.fields.set(0x8001, field)
  })
}

test "an index that goes stale partway through a change loses no block" {
  frame = fresh(:first, [:directory_indexes])
  make_album(frame, "DCIM", 400, :camera)
  give_crowded_index(400)
  is_full = each(true, false)
  if is_full { fill_card(frame, "film") }

  laptop = hytte.mount(:third)
  expect laptop.index_state("DCIM") == :current
  laptop.remove(photo("DCIM", 0, :camera))  // This leaves a gap, so another record moves.
  laptop.set_field(photo("DCIM", 1, :camera), 0x4000, "Jul")
  expect laptop.index_state("DCIM") == if is_full { :stale } else { :current }
  expect audit().size == 401 + Int(is_full)
}
