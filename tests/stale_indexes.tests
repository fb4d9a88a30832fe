import hytte { Generation, Volume }
import hytte/device { Card }
import ../layout/features { Flags }
import ./audit { audit }
import ./forgery { forge_record }
import ./future
import ./helpers { field_tree, fill_card, fresh, make_album, photo, picture, used_blocks }
import ./test_card { TestCard }

with Card = TestCard { size: 200 }

test "an index isn't trusted once the frame has changed the directory" {
  newer = fresh(each(:second, :third), [:directory_indexes])
  make_album(newer, "jul", 40)
  expect newer.index_state("jul") == :current

  // The directory keeps its size and its number of names, and photo 28 moves into the gap.
  hytte.mount(:first).rename(photo("jul", 0), photo("jul", 99))
  expect newer.index_state("jul") == :stale

  reader = hytte.mount(newer.generation, read_only: each(true, false))
  for number in reverse 0..100 {
    expect (reader.stat(photo("jul", number)) is not none) == (number is 1..=39 | 99)
  }

  expect audit().size == 42
}

type Change = create | copy_in | make_directory | remove | move_in | move_out | grow_record

fn make(frame: Volume, change: Change, album: Str) {
  match change {
    :create => frame.write("{album}/new", "")
    :copy_in => frame.copy_file("other/note", "{album}/new")
    :make_directory => frame.make_directory("{album}/new")
    :remove => frame.remove(photo(album, 0))
    :move_in => frame.rename("other/note", "{album}/new")
    :move_out => frame.rename(photo(album, 0), "other/new")
    :grow_record => frame.set_field(photo(album, 0), 0x4000, picture(1, 700))  // To another block.
  }
}

test "each of the frame's changes leaves the index stale, in the root too" {
  laptop = fresh(:third, [:directory_indexes])
  for path in ["jul", "other"] { laptop.make_directory(path) }
  laptop.write("other/note", "")
  album = each("", "jul")
  for number in 0..30 { laptop.write(photo(album, number), "") }

  reader = hytte.mount(:third, read_only: true)
  expect reader.index_state(album) == :current
  make(hytte.mount(:first), each(Change.all), album)
  expect reader.index_state(album) == :stale
}

test "a stale index stays so when its directory is moved or captioned" {
  make_album(fresh(:third, [:directory_indexes]), "jul", 30)
  hytte.mount(:first).remove(photo("jul", 0))

  volume = hytte.mount(each(Generation.all))
  volume.rename("jul", "romjul")
  volume.set_field("romjul", 0x4000, "2026")
  expect hytte.mount(:third).index_state("romjul") == :stale
}

test "a newer driver's change doesn't bring a directory level with an index that's ahead" {
  laptop = fresh(:third, [:directory_indexes])
  make_album(laptop, "jul", 30)
  forge_record(:first, "jul", (edit _, edit album) => album.revision -= 1)

  laptop.write("jul/new", "")
  expect laptop.stat("jul/new") == :file(0) and audit().size == 33
}

test "a stale index doesn't let a name be made twice" {
  laptop = fresh(:third, [:directory_indexes])
  make_album(laptop, "jul", 40)
  hytte.mount(:first).write("jul/new", "")
  expect laptop.make_directory("jul/new") fails :exists
}

test "mounting reads two blocks, and only the index that's used is rebuilt" {
  laptop = fresh(:third, [:directory_indexes])
  for album in ["jul", "påske"] { make_album(laptop, album, 30) }
  for album in ["jul", "påske"] { hytte.mount(:first).remove(photo(album, 3)) }

  Card.reset_counts()
  _ = hytte.mount(each(Generation.all))
  expect Card.blocks_read == 2 and Card.blocks_written == 0

  _ = laptop.list("påske")
  _ = laptop.stat(photo("jul", each(3, 4)))
  expect laptop.index_state("jul") == :current and laptop.index_state("påske") == :stale
}

test "one lookup rebuilds every stale index on its path" {
  laptop = fresh(:third, [:directory_indexes])
  albums = ["jul", "jul/2026"]
  for album in albums { make_album(laptop, album, 30) }
  hytte.mount(:first).remove(photo("jul/2026", 3))

  reader = hytte.mount(:third, read_only: true)
  expect albums.all(album => reader.index_state(album) == :stale)
  _ = laptop.stat("jul/2026/x")
  expect albums.all(album => reader.index_state(album) == :current)
}

test "a copy trusts no stale index on either of its paths, and rebuilds both" {
  laptop = fresh(:third, [:directory_indexes])
  albums = ["jul", "best", "påske"]
  for album in albums { make_album(laptop, album, 30) }
  for album in albums { hytte.mount(:first).write("{album}/new", album) }

  expect laptop.copy_file("jul/new", "best/new") fails :exists
  target = each("jul", "best")
  laptop.copy_file("jul/new", "{target}/kopi")
  for album in albums {
    expect laptop.index_state(album) == if ["jul", target].has(album) { :current } else { :stale }
  }

  expect laptop.read("{target}/kopi") == "jul".bytes and audit().size == 98
}

test "an index grows with its directory, keeps lookups short, and goes when it's not needed" {
  camera = fresh(:second, [:directory_indexes])
  make_album(camera, "jul", 800)
  for number in 0..=800 {
    Card.reset_counts()
    expect (camera.stat(photo("jul", number)) is none) == (number == 800)
    expect Card.blocks_read <= 8 and Card.blocks_written == 0
  }

  expect audit().size == 802
  for number in 0..799 { camera.remove(photo("jul", number)) }
  expect camera.index_state("jul") == :absent and audit().size == 3
}

test "a directory from before the feature gets its index when it's first searched" {
  camera = fresh(:second)
  make_album(camera, "jul", 30)
  camera.enable(:directory_indexes)
  expect camera.index_state("jul") == :absent
  _ = camera.stat("jul/x")
  expect camera.index_state("jul") == :current
}

test "the frame frees an index along with its directory" {
  make_album(fresh(:second, [:directory_indexes]), "jul", 30)
  frame = hytte.mount(:first)
  for number in 0..30 { frame.remove(photo("jul", number)) }
  frame.remove("jul")
  expect audit().size == 1 and used_blocks() == 0
}

type Obstacle = mounted_read_only | future_feature | write_protected | full

test "where an index can't be rebuilt, lookups still work and write nothing" {
  obstacle = each(Obstacle.all)
  frame = fresh(:first, [:directory_indexes])
  make_album(frame, "jul", 30)
  match obstacle {
    :mounted_read_only => {}
    :future_feature => future.set_flags(Flags { optional: 1, needed_to_write: 2 })
    :write_protected => Card.is_write_protected = true
    :full => fill_card(frame)
  }

  Card.reset_counts()
  laptop = hytte.mount(:third, read_only: obstacle is :mounted_read_only)
  expect laptop.stat(photo("jul", 29)) == :file(0)
  expect laptop.index_state("jul") == :absent and Card.blocks_written == 0
}

// With this many names, the index has more than one block of cells.
test "a lookup on a full card doesn't write an index that it can't keep" {
  frame = fresh(:first, [:directory_indexes])
  make_album(frame, "jul", 300)
  fill_card(frame)

  Card.reset_counts()
  expect hytte.mount(:third).stat(photo("jul", 7)) == :file(0)
  expect Card.blocks_written == 0
}

test "a removal from a full card doesn't need room for an index" {
  frame = fresh(:first, [:directory_indexes])
  make_album(frame, "jul", 30)
  fill_card(frame)
  hytte.mount(:third).remove(photo("jul", 0))
  expect audit().size == 32
}

test "a copy doesn't need room for an index of its original's directory" {
  frame = fresh(:first, [:directory_indexes])
  make_album(frame, "jul", 300)
  fill_card(frame)
  laptop = hytte.mount(:third)
  laptop.copy_file(photo("jul", 0), "kopi")
  expect laptop.stat("kopi") == :file(0) and laptop.index_state("jul") == :absent
}

test "an index that has decayed is rebuilt" {
  camera = fresh(:second, [:directory_indexes])
  make_album(camera, "jul", 30)
  Card.flip_a_bit(field_tree("jul", 0x8001).root.block)

  expect camera.stat(photo("jul", 7)) == :file(0)
  expect audit().size == 32
}

test "an index that the card can't read fails the calls that use it, but not the frame's" {
  camera = fresh(:second, [:directory_indexes])
  make_album(camera, "jul", 30)
  Card.unreadable_block = field_tree("jul", 0x8001).root.block

  expect camera.stat(photo("jul", 7)) fails :card_failed
  expect camera.write(photo("jul", 7), "x") fails :card_failed
  hytte.mount(:first).write(photo("jul", 7), "x")
  expect camera.read(photo("jul", 7)) == "x".bytes
}

// With this many names, the index's first block holds pointers, so its others can't be freed.
test "an index whose pointers have decayed is rebuilt, and loses its old cells' room" {
  camera = fresh(:second, [:directory_indexes])
  make_album(camera, "jul", 400)
  Card.flip_a_bit(field_tree("jul", 0x8001).root.block)

  used_before = used_blocks()
  expect camera.stat(photo("jul", 7)) == :file(0)
  expect used_blocks() == used_before + 2
  camera.remove(photo("jul", 7))
  expect camera.stat(photo("jul", 7)) is none and camera.list("jul").size == 399
  expect camera.index_state("jul") == :current
}

test "a change below such an index leaves a lookup nothing to write" {
  camera = fresh(:second, [:directory_indexes])
  for album in ["jul", "jul/2026"] { make_album(camera, album, 400) }
  Card.flip_a_bit(field_tree("jul", 0x8001).root.block)
  camera.write("jul/2026/new", "")

  Card.reset_counts()
  expect camera.stat("jul/2026/new") == :file(0)
  expect Card.blocks_written == 0
}

test "an index never pushes out a field from the future" {
  camera = fresh(:second)
  make_album(camera, "jul", 30)
  future.add_field("jul", 0x3000, picture(1, 1520))
  camera.enable(:directory_indexes)
  camera.write("jul/new", "")
  expect camera.index_state("jul") == :absent
  expect audit().get("/jul")?.foreign_fields == [(0x3000, picture(1, 1520))]
}
