// Joining a split file again.

import hytte { Readiness, SplitFile }
import hytte/device { Card }
import ./audit { audit }
import ./films { camera_with_film, frame_with_parts, write_film }
import ./helpers { fresh, make_album, names_in, photo, picture, used_blocks }
import ./test_card { TestCard }

with Card = TestCard { size: 2000 }

fn join(path: Str) -> Text {
  laptop = hytte.mount(:third)
  laptop.enable(:wide_sizes)
  laptop.join(path)
}

// Each entry's path, how many of its five parts are there, and whether it's ready.
fn listing() -> List<(Text, Int, Readiness)> {
  files = hytte.mount(:third).split_files()
  expect files.all(file => file.part_count == 5)
  files.map(file => (file.path, Int(file.parts.size), file.readiness))
}

test "a film is joined once wide sizes are on, and can be split and joined again" {
  camera = camera_with_film()
  (before, used) = (audit(), used_blocks())
  for _ in 0..2 {
    parts = camera.downgrade(:first)[0].parts
    expect hytte.mount(:third).split_files()
      == [SplitFile { path: "/jul/film", parts, part_count: 5, readiness: :ready }]
    expect hytte.mount(:third).join("jul/film.003") fails :too_large
    expect hytte.mount(:first).join("jul/film.003") fails :unknown_feature
    expect camera.features() == [:directory_indexes]

    camera.enable(:wide_sizes)
    expect hytte.mount(:first).join("jul/film.003") fails :unknown_feature
    expect camera.join("jul/film.003") == "/jul/film"
    expect audit() == before and used_blocks() == used and listing() == []
  }
}

test "parts that the frame moved and renamed are joined where they are now" {
  camera = camera_with_film()
  film = audit().get("/jul/film")?.contents
  _ = camera.downgrade(:first)
  frame = hytte.mount(:first)
  make_album(frame, "album", 300)
  frame.rename("jul/film.002", "album/z")
  expect listing() == [("/album/film", 1, :part_missing), ("/jul/film", 4, :part_missing)]

  for name in ["film.001", "film.003", "film.004"] { frame.rename("jul/{name}", "album/{name}") }
  frame.rename("jul/film.005", "album/film")
  frame.set_field("album/film.001", 0x4000, "Påske")
  expect join("album/z") == "/album/film"
  expect audit().get("/album/film")?.contents == film
  expect camera.field("album/film", 0x4000) == copy "Påske".bytes
  for volume in [frame, camera, hytte.mount(:third)] {
    for number in 0..300 { expect volume.stat(photo("album", number)) == :file(0) }
    expect volume.stat("album/z") is none
  }
}

test "a part that's written to has changed, and a new file of its name isn't a part" {
  frame = frame_with_parts()
  for byte in ["x", "a"] { frame.write_at("jul/film.002", 0, byte) }
  expect listing() == [("/jul/film", 5, :part_changed)]
  expect join("jul/film.001") fails :part_changed

  _ = hytte.mount(:third).downgrade(:first)
  frame.remove("jul/film.005")
  frame.write("jul/film.005", "end")
  expect listing() == [("/jul/film", 4, :part_missing)]
  expect join("jul/film.001") fails :part_missing
  expect join(each("jul/film.005", "jul", "/")) fails :not_a_part
}

test "a join doesn't lose a field, or replace another file" {
  frame = frame_with_parts()
  frame.set_field("jul/film.004", 0x4001, "")
  frame.write("jul/film", "new")
  expect listing() == [("/jul/film", 5, :field_would_be_lost)]
  expect join("jul/film.001") fails :field_would_be_lost

  laptop = hytte.mount(:third)
  laptop.set_field("jul/film.004", 0x4001, none)
  expect listing() == [("/jul/film", 5, :name_taken)]
  expect join("jul/film.001") fails :exists

  laptop.rename("jul/film", "jul/note")
  expect join("jul/film.001") == "/jul/film" and laptop.read("jul/note") == "new".bytes
}

test "the parts of two films with the same path and size are never mixed" {
  frame = frame_with_parts()
  frame.rename("jul", "old")
  camera = hytte.mount(:second)
  camera.enable(:wide_sizes)
  camera.make_directory("jul")
  write_film(camera, "jul/film", "END")
  _ = camera.downgrade(:first)

  swap = [("old/film.005", "spare"), ("jul/film.005", "old/film.005"), ("spare", "jul/film.005")]
  for (from, to) in swap { frame.rename(from, to) }
  expect listing() == [
    ("/jul/film", 4, :part_missing),
    ("/jul/film", 1, :part_missing),
    ("/old/film", 4, :part_missing),
    ("/old/film", 1, :part_missing),
  ]

  for (from, to) in swap { frame.rename(from, to) }
  expect camera.read_at(join("old/film.005"), 1 << 32, 9) == "end".bytes
  expect camera.read_at(join("jul/film.005"), 1 << 32, 9) == "END".bytes
}

test "any part gives back the longest of names, and the largest of fields" {
  name = "x".repeat(255)
  camera = camera_with_film(name)
  camera.set_field("jul/{name}", 0x4000, picture(1, 764))
  before = audit()
  expect join(camera.downgrade(:first)[0].parts[each(0..5)]) == "/jul/{name}"
  expect audit() == before
}

test "a film of 256 TiB is joined from 262,144 parts" with Card = TestCard { size: 40_000 } {
  set_time_limit(120s)
  camera = fresh(:second, [:directory_indexes, :wide_sizes])
  camera.write("film", "a")
  camera.write_at("film", (1 << 48) - 1, "z")
  (before, used) = (audit(), used_blocks())
  parts = camera.downgrade(:first)[0].parts
  expect camera.split_files()
    == [SplitFile { path: "/film", parts, part_count: 262_144, readiness: :ready }]

  expect join("film.131072") == "/film" and names_in(camera, "") == ["film"]
  expect audit() == before and used_blocks() == used
}

test "a join first fails as any change does" {
  _ = frame_with_parts()
  expect hytte.mount(:third, read_only: true).join(each("jul", "jul/film.001")) fails :read_only
  expect join("jul/../jul/film.001") fails :invalid_path
  expect join("jul/film") fails :missing
  expect join("old/film.001") fails :missing
  expect join("jul/film.001/x") fails :not_a_directory
  expect join("//jul//film.001/") == "/jul/film"
}
