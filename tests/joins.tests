// Joining a split file again.

import hytte { Readiness, SplitFile }
import hytte/device { Card }
import ../driver/files
import ../driver/paths
import ./audit { audit }
import ./cut_offs { cut_power_after_each_request }
import ./films { camera_with_film, frame_with_parts, write_film }
import ./forgery { forge }
import ./future
import ./helpers { fill_card, fresh, make_album, names_in, photo, picture, used_blocks }
import ./test_card { TestCard }

with Card = TestCard { size: 2000 }

fn join(path: Str) -> Text {
  laptop = hytte.mount(:third)
  laptop.enable(:wide_sizes)
  laptop.join(path)
}

// Each entry's path, how many of its five parts are there, and whether it's ready.
fn listing() -> List<(Text, Int, Readiness)> {
  entries = hytte.mount(:third).split_files()
  expect entries.all(file => file.part_count == 5)
  entries.map(file => (file.path, Int(file.parts.size), file.readiness))
}

test "a film is joined once wide sizes are on, and can be split and joined again" {
  camera = camera_with_film()
  (before, used) = (audit(), used_blocks())
  for _ in 0..2 {
    parts = camera.downgrade(:first)[0].parts
    expect hytte.mount(:third).split_files()
      == [SplitFile { path: "/jul/film", parts, part_count: 5, readiness: :ready }]
    expect hytte.mount(:third).join("jul/film.003") fails :too_large
    expect hytte.mount(:first).join("jul/film.003") fails :unknown_feature
    expect camera.features() == [:directory_indexes]

    camera.enable(:wide_sizes)
    expect hytte.mount(:first).join("jul/film.003") fails :unknown_feature
    expect camera.join("jul/film.003") == "/jul/film"
    expect audit() == before and used_blocks() == used and listing() == []
  }
}

test "parts that the frame moved and renamed are joined where they are now" {
  camera = camera_with_film()
  film = audit().get("/jul/film")?.contents
  _ = camera.downgrade(:first)
  frame = hytte.mount(:first)
  make_album(frame, "album", 300)
  frame.rename("jul/film.002", "album/z")
  expect listing() == [("/album/film", 1, :part_missing), ("/jul/film", 4, :part_missing)]

  for name in ["film.001", "film.003", "film.004"] { frame.rename("jul/{name}", "album/{name}") }
  frame.rename("jul/film.005", "album/film")
  frame.set_field("album/film.001", 0x4000, "Påske")
  expect join("album/z") == "/album/film"
  expect audit().get("/album/film")?.contents == film
  expect camera.field("album/film", 0x4000) == copy "Påske".bytes
  for volume in [frame, camera, hytte.mount(:third)] {
    for number in 0..300 { expect volume.stat(photo("album", number)) == :file(0) }
    expect volume.stat("album/z") is none
  }
}

test "a part that's written to has changed, and a new file of its name isn't a part" {
  frame = frame_with_parts()
  for byte in ["x", "a"] { frame.write_at("jul/film.002", 0, byte) }
  expect listing() == [("/jul/film", 5, :part_changed)]
  expect join("jul/film.001") fails :part_changed

  _ = hytte.mount(:third).downgrade(:first)
  frame.remove("jul/film.005")
  frame.write("jul/film.005", "end")
  expect listing() == [("/jul/film", 4, :part_missing)]
  expect join("jul/film.001") fails :part_missing
  expect join(each("jul/film.005", "jul", "/")) fails :not_a_part
}

test "a join doesn't lose a field, or replace another file" {
  frame = frame_with_parts()
  frame.set_field("jul/film.004", 0x4001, "")
  frame.write("jul/film", "new")
  expect listing() == [("/jul/film", 5, :field_would_be_lost)]
  expect join("jul/film.001") fails :field_would_be_lost

  laptop = hytte.mount(:third)
  laptop.set_field("jul/film.004", 0x4001, none)
  expect listing() == [("/jul/film", 5, :name_taken)]
  expect join("jul/film.001") fails :exists

  laptop.rename("jul/film", "jul/note")
  expect join("jul/film.001") == "/jul/film" and laptop.read("jul/note") == "new".bytes
}

test "the parts of two films with the same path and size are never mixed" {
  frame = frame_with_parts()
  frame.rename("jul", "old")
  camera = hytte.mount(:second)
  camera.enable(:wide_sizes)
  camera.make_directory("jul")
  write_film(camera, "jul/film", "END")
  _ = camera.downgrade(:first)

  swap = [("old/film.005", "spare"), ("jul/film.005", "old/film.005"), ("spare", "jul/film.005")]
  for (from, to) in swap { frame.rename(from, to) }
  expect listing() == [
    ("/jul/film", 4, :part_missing),
    ("/jul/film", 1, :part_missing),
    ("/old/film", 4, :part_missing),
    ("/old/film", 1, :part_missing),
  ]

  for (from, to) in swap { frame.rename(from, to) }
  expect camera.read_at(join("old/film.005"), 1 << 32, 9) == "end".bytes
  expect camera.read_at(join("jul/film.005"), 1 << 32, 9) == "END".bytes
}

test "two films that want one name are both ready, and are joined one after the other" {
  laptop = fresh(:third, [:directory_indexes, :wide_sizes])
  for start in ["a", "b"] {
    laptop.write("film", start)
    laptop.resize("film", 5 << 30)
    _ = laptop.downgrade(:first)
    laptop.enable(:wide_sizes)
  }

  expect listing() == [("/film", 5, :ready), ("/film", 5, :ready)]
  expect laptop.join("film.001") == "/film"
  expect listing() == [("/film", 5, :name_taken)]
  expect laptop.join("film~2.001") fails :exists

  laptop.rename("film", "old")
  expect laptop.join("film~2.001") == "/film"
  expect laptop.read_at("old", 0, 1) == "a".bytes and laptop.read_at("film", 0, 1) == "b".bytes
}

test "any part gives back the longest of names, and the largest of fields" {
  name = "x".repeat(255)
  camera = camera_with_film(name)
  camera.set_field("jul/{name}", 0x4000, picture(1, 764))
  before = audit()
  expect join(camera.downgrade(:first)[0].parts[each(0..5)]) == "/jul/{name}"
  expect audit() == before
}

test "a film of 256 TiB is joined from 262,144 parts" with Card = TestCard { size: 40_000 } {
  set_time_limit(120s)
  camera = fresh(:second, [:directory_indexes, :wide_sizes])
  camera.write("film", "a")
  camera.write_at("film", (1 << 48) - 1, "z")
  (before, used) = (audit(), used_blocks())
  parts = camera.downgrade(:first)[0].parts
  expect camera.split_files()
    == [SplitFile { path: "/film", parts, part_count: 262_144, readiness: :ready }]

  expect join("film.131072") == "/film" and names_in(camera, "") == ["film"]
  expect audit() == before and used_blocks() == used
}

test "a join first fails as any change does" {
  _ = frame_with_parts()
  expect hytte.mount(:third, read_only: true).join(each("jul", "jul/film.001")) fails :read_only
  expect join("jul/../jul/film.001") fails :invalid_path
  expect join("jul/film") fails :missing
  expect join("old/film.001") fails :missing
  expect join("jul/film.001/x") fails :not_a_directory
  expect join("//jul//film.001/") == "/jul/film"
}

test "a join copies no data, and is whole or not made at all wherever the power is cut" {
  set_time_limit(120s)
  var start = TestCard { size: 1100 }
  (whole, split) = with Card = edit start {
    camera = camera_with_film()
    for at in 0..4 {
      camera.write_at("jul/film", at << 30, List.filled(1 << 20, u8(7)))
    }

    before = audit()
    _ = camera.downgrade(:first)
    camera.enable(:wide_sizes)
    expect 1096 - used_blocks() < 60
    (before, audit())
  }

  cut_power_after_each_request(
    start,
    (edit card) => {
      is_done = with Card = edit card {
        (hytte.mount(:third).join("jul/film.001") == "/jul/film") catch :card_failed { false }
      }

      expect card.blocks_read + card.blocks_written < 50
      is_done
    },
    (edit card, is_done) => with Card = edit card {
      (items, entries) = (audit(), listing())
      expect (items == whole and entries == [])
        or (items == split and entries == [("/jul/film", 5, :ready)] and not is_done)
    },
  )
}

test "on a full card, a join only needs room for the blocks that tie its parts together"
    with Card = TestCard { size: 80 } {
  camera = camera_with_film()
  camera.write("jul/padded", "start")
  camera.resize("jul/padded", (1 << 32) - 1)
  make_album(camera, "album", 30)
  before = audit()
  _ = camera.downgrade(:first)
  fill_card(camera)

  split = audit()
  expect join("jul/film.001") fails :full
  expect audit() == split and join("jul/padded.004") == "/jul/padded"
  camera.remove("filler")
  expect join("jul/film.001") == "/jul/film" and audit() == before
}

test "the file gets its first part's unknown fields, even if they fill the record" {
  camera = camera_with_film()
  future.add_field("jul/film", 0x9000, "thumb")
  _ = camera.downgrade(:first)
  future.add_field("jul/film.001", 0x0003, picture(1, 1467))
  expect camera.set_field("jul/film.001", 0x4000, "Jul!") fails :record_full

  fields = audit().get("/jul/film.001")?.foreign_fields
  expect join("jul/film.002") == "/jul/film" and audit().get("/jul/film")?.foreign_fields == fields
}

// Returns the camera, once it has made the film's second part wide.
fn camera_with_wide_part() -> hytte.Volume {
  camera = camera_with_film()
  _ = camera.downgrade(:first)
  camera.enable(:wide_sizes)
  camera.write_at("jul/film.002", 1 << 32, "more")
  camera
}

test "the pieces of a part belong to it alone, and join into an ordinary file" {
  camera = camera_with_wide_part()
  contents = audit().get("/jul/film.002")?.contents
  _ = camera.downgrade(:first)
  expect listing() == [("/jul/film", 4, :part_missing), ("/jul/film.002", 5, :ready)]
  expect join("jul/film.002.001") == "/jul/film.002"
  expect audit().get("/jul/film.002")?.contents == contents
  expect listing() == [("/jul/film", 4, :part_missing)]
}

// Splits a file as the drivers did before there were notes.
fn split_without_notes(path: Str) {
  forge(:second, (edit tx) => {
    file = paths.detach(edit tx, paths.parse(path))
    for at, piece in files.split(edit tx, file) {
      paths.attach(edit tx, paths.parse("{path}.00{at + 1}"), piece)
    }
  })
}

test "an earlier driver's split makes no parts, and changes the part that it splits" {
  write_film(camera_with_wide_part(), "jul/other")
  for path in ["jul/film.002", "jul/other"] { split_without_notes(path) }
  expect listing() == [("/jul/film", 5, :part_changed)]
  expect join("jul/film.002.001") fails :part_changed
  expect join(each("jul/film.002.002", "jul/other.001")) fails :not_a_part
}
