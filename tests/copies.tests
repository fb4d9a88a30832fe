// A copy has the original's size, bytes and fields, and is a separate file from then on.

import hytte { Generation, Volume }
import hytte/device { Card }
import ../layout/pointer { Pointer }
import ../storage/blocks
import ./audit { audit }
import ./cut_offs { cut_power_after_each_request, is_finished }
import ./films { frame_with_parts }
import ./future
import ./helpers { field_tree, fresh, names_in, picture, record_of, sevens, used_blocks }
import ./test_card { TestCard }

with Card = TestCard { size: 2000 }

const photo = "jul/a.jpg"

fn frame_with_photo() -> Volume {
  frame = fresh(:first, [:directory_indexes])
  frame.make_directory("jul")
  frame.write(photo, sevens(10_000))
  frame.set_field(photo, 0x4000, "Jul")
  frame.set_field(photo, 0x4001, "")
  frame
}

fn expect_photo(volume: Volume, path: Str) {
  expect volume.read(path) == sevens(10_000)
  expect volume.field(path, 0x4000) == "Jul".bytes and volume.field(path, 0x4001) == "".bytes
  expect volume.field(path, 0x4002) is none
}

test "a copy has the photo's bytes and fields, and then the two are separate" {
  frame = frame_with_photo()
  frame.make_directory("best")
  frame.copy_file(photo, "best/b.jpg")
  for generation in Generation.all { expect_photo(hytte.mount(generation), "best/b.jpg") }

  frame.write_at("best/b.jpg", 0, "x")
  frame.set_field("best/b.jpg", 0x4000, "Best")
  expect_photo(frame, photo)

  frame.remove(photo)
  expect frame.read("best/b.jpg") == concat(["x", sevens(9999)]) and audit().size == 4
}

test "a copy that's refused writes nothing" {
  frame = frame_with_photo()
  Card.reset_counts()
  expect frame.copy_file("jul/no", photo) fails :missing
  expect frame.copy_file("jul", photo) fails :not_a_file
  expect frame.copy_file(photo, "no/b") fails :missing
  expect frame.copy_file(photo, "jul/a.jpg/b") fails :not_a_directory
  expect frame.copy_file(photo, "jul/..") fails :invalid_path
  expect frame.copy_file(photo, "jul") fails :exists
  expect frame.copy_file(photo, "/jul/a.jpg") fails :exists
  expect hytte.mount(:third, read_only: true).copy_file(photo, "b") fails :read_only
  expect Card.blocks_written == 0
}

test "the usual failures come first, then the original's, and then the new path's" {
  frame = frame_with_photo()
  expect hytte.mount(:third, read_only: true).copy_file("no", "b") fails :read_only
  expect frame.copy_file("no", "jul/..") fails :invalid_path
  expect frame.copy_file("jul/a.jpg/b", "no/b") fails :not_a_directory
  expect frame.copy_file("/", "no/b") fails :not_a_file
  expect frame.copy_file("no", "/") fails :missing
  expect frame.copy_file(photo, "/") fails :invalid_path
}

test "a copy's holes take neither room nor time" with Card = TestCard { size: 64 } {
  camera = fresh(:second, [:directory_indexes, :wide_sizes])
  camera.write("film", "a")
  camera.write_at("film", (1 << 48) - 1, "z")
  expect hytte.mount(:first).copy_file("film", "kopi") fails :read_only

  camera.copy_file("film", "kopi")
  expect camera.stat("kopi") == :file(1 << 48)
  expect camera.read_at("kopi", 0, 2) == ['a', 0]
  expect camera.read_at("kopi", (1 << 48) - 2, 3) == [0, 'z']
  expect audit().get("/kopi") == audit().get("/film")
}

test "a copy that doesn't fit loses no room" with Card = TestCard { size: 800 } {
  frame = fresh(:first, [:directory_indexes])
  frame.write("film", sevens(2 << 20))
  used = used_blocks()
  Card.reset_counts()
  expect frame.copy_file("film", "film") fails :exists
  expect frame.copy_file("film", "kopi") fails :full
  expect names_in(frame, "") == ["film"] and used_blocks() == used and Card.blocks_written == 0

  frame.resize("film", 1 << 20)
  frame.copy_file("film", "kopi")
  expect frame.read("kopi") == sevens(1 << 20)
}

test "wherever the power is cut, the photo is as it was, and its copy is absent or whole" {
  frame = frame_with_photo()
  cut_power_after_each_request(
    Card.clone(),
    (edit card) => with Card = edit card { is_finished(() => frame.copy_file(photo, "jul/b.jpg")) },
    (edit card, is_done) => with Card = edit card {
      expect_photo(frame, photo)
      if audit().has("/jul/b.jpg") or is_done { expect_photo(frame, "jul/b.jpg") }
    },
  )
}

test "a photo isn't copied if its data, its pointers or a field's blocks have decayed" {
  frame = frame_with_photo()
  future.add_field(photo, 0x9000, "thumb")
  node = record_of(photo).tree.root
  second = Pointer.load(blocks.read(node.block, 1), 8)
  Card.flip_a_bit(each(second, node, field_tree(photo, 0x9000).root).block)

  used = used_blocks()
  expect frame.copy_file(photo, "no/b") fails :missing
  expect frame.copy_file(photo, "jul/b.jpg") fails :damaged(_)
  expect names_in(frame, "jul") == ["a.jpg"] and used_blocks() == used
}

test "a copy has the fields from the future, in order, and its own blocks for them" {
  _ = frame_with_photo()
  for tag in [u16(0x9000), 0x3fff, 0xffff, 0x8000, 0] { future.add_field(photo, tag, "{tag}") }

  volume = hytte.mount(each(Generation.all))
  volume.copy_file(photo, "b")
  original = audit().get("/{photo}")?.without_pointers() else panic("the photo is missing")
  expect record_of("b").revision == record_of(photo).revision

  volume.remove(photo)
  expect audit().get("/b")?.without_pointers() == original
  for path in ["b", "jul"] { volume.remove(path) }
  expect used_blocks() == 0
}

test "a copy has its own block for a field whose tree is a single block" {
  volume = fresh(each(Generation.all))
  volume.write("a", picture(1, 9000))
  future.add_field("a", 0x9000, "", tree_size: 4096)
  expect field_tree("a", 0x9000).height == 0

  volume.copy_file("a", "b")
  expect field_tree("a", 0x9000).root.block != field_tree("b", 0x9000).root.block
  expect audit().size == 3  // It fails if any block has two owners.

  (removed, kept) = each(("a", "b"), ("b", "a"))
  volume.remove(removed)
  expect audit().get("/{kept}")?.foreign_fields
    == [(0x9000, field_tree(kept, 0x9000).encode() + picture(0x9000, 4096))]

  volume.remove(kept)
  expect used_blocks() == 0
}

test "a copy of a part is an ordinary file, which a join neither minds nor takes" {
  _ = frame_with_parts()
  camera = hytte.mount(:second)
  listing = camera.split_files()
  hytte.mount(each(Generation.all)).copy_file("jul/film.001", "jul/kopi")
  expect camera.split_files() == listing

  camera.enable(:wide_sizes)
  expect camera.join("jul/kopi") fails :not_a_part
  expect camera.join("jul/film.001") == "/jul/film"
  expect names_in(camera, "jul") == ["film", "kopi"]
  expect camera.read_at("jul/kopi", 0, 5) == "start".bytes
  expect camera.field("jul/kopi", 0x4000) == "Jul".bytes
}
