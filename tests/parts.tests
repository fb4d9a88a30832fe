// A downgrade notes which file each part came from.

import hytte
import hytte/device { Card, MemoryCard }
import ./audit { audit }
import ./films { camera_with_film, write_film }
import ./future
import ./helpers { fill_card, picture, used_blocks }

with Card = MemoryCard.new(100)

test "files of the same name and size get different notes, in one downgrade or the next" {
  camera = camera_with_film()
  write_film(camera, "film")
  var splits = camera.downgrade(:first)
  camera.enable(:wide_sizes)
  write_film(camera, "film")
  splits.append(camera.downgrade(:first))

  items = audit()
  expect Set.of(splits.filter_map(split => items.get(split.parts[0])?.part?.file)).size == 3
}

test "every part has all of the application's room, under the longest of names" {
  for path in camera_with_film("x".repeat(255)).downgrade(:first)[0].parts {
    expect hytte.mount(:first).set_field(path, 0x4000, picture(1, 764)) succeeds
    expect audit().get(path)?.part?.name == "x".repeat(255)
  }
}

// With their headings, the note takes 40 of the format's 768 bytes, and a wide size 12.
test "if unknown fields leave no room for a note, the parts are ordinary files" {
  unknown_size = each(712, 713, 764, 1513)
  camera = camera_with_film()
  future.add_field("jul/film", 0x3000, picture(1, unknown_size))
  fields = audit().get("/jul/film")?.foreign_fields

  parts = camera.downgrade(:first)[0].parts
  items = audit()
  expect parts.size == 5 and items.get(parts[0])?.foreign_fields == fields
  expect parts.all(path => (items.get(path)?.part is none) == (unknown_size > 712))
  if unknown_size <= 764 {
    expect camera.set_field(parts[0], 0x4000, picture(1, 764)) succeeds
  }
}

test "a part that's split with no room for a new note doesn't keep its old one" {
  camera = camera_with_film()
  _ = camera.downgrade(:first)
  camera.enable(:wide_sizes)
  camera.resize("jul/film.002", 1 << 32)
  future.add_field("jul/film.002", 0x3000, picture(1, 800))

  pieces = camera.downgrade(:first)[0].parts
  expect pieces.size == 4 and pieces.all(path => audit().get(path)?.part is none)
}

// Returns the path of an empty part with the longest of notes, on a card with inline data.
fn empty_part() -> Text {
  path = camera_with_film("x".repeat(255)).downgrade(:first)[0].parts[4]
  hytte.mount(:third).enable(:inline_data)
  hytte.mount(:third).write(path, "")
  path
}

test "a part is only made inline if that leaves the application its room" {
  path = empty_part()
  (laptop, used) = (hytte.mount(:third), used_blocks())
  laptop.write(path, picture(1, 473))
  expect used_blocks() == used

  laptop.write_at(path, 473, "x")
  expect used_blocks() == used + 1
  expect laptop.set_field(path, 0x4000, picture(2, 764)) succeeds
  expect laptop.read(path) == concat([picture(1, 473), "x"])
}

// Returns the path of a part with 512 bytes inline, as a driver that knows no notes would leave it.
fn crowded_part() -> Text {
  path = empty_part()
  hytte.mount(:third).resize(path, 512)
  future.add_field(path, 0x0002, picture(1, 512))
  path
}

test "the application gets its room back from a part that an earlier driver made inline" {
  path = crowded_part()
  laptop = hytte.mount(:third)
  laptop.set_field(path, 0x4000, picture(2, 764))
  expect laptop.field(path, 0x4000) == picture(2, 764) and laptop.read(path) == picture(1, 512)
  expect audit().get(path)?.part?.position == 4
}

test "such a part can be shortened on a full card" {
  path = crowded_part()
  laptop = hytte.mount(:third)
  fill_card(laptop)
  laptop.resize(path, 511)
  expect laptop.read(path) == picture(1, 511)
}
