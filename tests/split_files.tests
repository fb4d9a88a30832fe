// Listing the files that have been split.

import hytte { Readiness, SplitFile }
import hytte/device { Card }
import ./films { camera_with_film, frame_with_parts, write_film }
import ./future
import ./helpers { make_album, picture, record_of }
import ./test_card { TestCard }

with Card = TestCard { size: 2000 }

fn readiness() -> List<Readiness> {
  hytte.mount(:third).split_files().map(file => file.readiness)
}

test "a split film is listed while wide sizes are off, though not by the frame" {
  expect frame_with_parts().split_files() fails :unknown_feature

  parts = List.filled_by(5, at => "/jul/film.00{at + 1}")
  expect hytte.mount(each(:second, :third), read_only: each(true, false)).split_files()
    == [SplitFile { path: "/jul/film", parts, part_count: 5, readiness: :ready }]
}

test "the listing reads only directories, and doesn't write even where an index is due" {
  make_album(frame_with_parts(), "album", 20)
  laptop = hytte.mount(:third)
  Card.reset_counts()
  expect laptop.split_files().size == 1
  expect Card.blocks_written == 0 and Card.blocks_read == 2 + 1 + 1 + 3
}

test "entries go by the bytes of their first part's path, and parts by the file's order" {
  frame = frame_with_parts()
  frame.make_directory("jul.d")
  frame.make_directory("jul/d")
  for at, path in ["ø", "jul/d/x", "Z", "jul.d/x"] { frame.rename("jul/film.00{at + 1}", path) }

  expect hytte.mount(:second).split_files().map(file => (file.path, file.parts.join(" "))) == [
    ("/jul.d/film", "/jul.d/x"),
    ("/jul/d/film", "/jul/d/x"),
    ("/jul/film", "/jul/film.005"),
    ("/film", "/ø /Z"),
  ]
}

test "the listing gives the first reason that applies" {
  frame = frame_with_parts()
  frame.make_directory("jul/film")
  expect readiness() == [:name_taken]
  future.add_field("jul/film.005", each(0x0003, 0x4000, 0x9000), "")
  expect readiness() == [:field_would_be_lost]
  frame.resize("jul/film.001", 1 << 30)
  expect readiness() == [:part_changed]
  frame.remove("jul/film.002")
  expect readiness() == [:part_missing]
}

test "a write of no bytes, a rename or a field doesn't change a part" {
  frame = frame_with_parts()
  frame.write_at("jul/film.002", 7, "")
  frame.set_field("jul/film.001", 0x4000, none)
  frame.rename("jul/film.003", "jul/film")
  expect readiness() == [:ready]
}

test "another file's part can take the name" {
  camera = camera_with_film()
  write_film(camera, "jul/other")
  _ = camera.downgrade(:first)
  camera.rename("jul/other.002", "jul/film")
  expect readiness() == [:name_taken, :ready]
}

test "a note that no split could have written doesn't make a part" {
  frame_with_parts().write("photo", "")
  future.add_field(each("photo", "jul"), 0x0004, picture(65, each(0, 31, 32, 40)))
  expect readiness() == [:ready]
}

test "the listing fails if any directory has decayed" {
  make_album(frame_with_parts(), "album", 1)
  Card.flip_a_bit(record_of(each("jul", "album")).tree.root.block)
  expect readiness() fails :damaged(_)
}
