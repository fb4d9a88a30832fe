import hytte { Entry }
import hytte/device { Card, MemoryCard }
import ./audit { audit }
import ./contents { Contents }
import ./future
import ./helpers { fresh, picture }

with Card = MemoryCard.new(100)

test "a file can grow to 256 TiB, and shrink again" {
  size = each((1 << 32) - 2, (1 << 32) - 1, 1 << 32, 1 << 48)
  camera = fresh(:second, [:wide_sizes])
  camera.write("film", "start")
  camera.write_at("film", size - 3, "end")
  expect camera.write_at("film", 1 << 48, "x") fails :too_large

  laptop = hytte.mount(:third)
  expect laptop.stat("film") == :file(size)
  expect laptop.read_at("film", size - 4, 9) == concat([[0], "end"])
  expect audit().size == 2

  laptop.resize("film", 4)
  expect audit().get("/film")?.contents == Contents.of("star")
}

test "a file stays narrow until the feature is turned on" {
  camera = fresh(:second)
  camera.write("film", "")
  expect camera.resize("film", 5 << 30) fails :too_large
}

test "the frame reads the other files, and never shows a wrong size" {
  camera = fresh(:second, [:wide_sizes])
  camera.write("film", "start")
  camera.resize("film", (1 << 32) + 5)
  camera.write("photo", "elg")

  frame = hytte.mount(:first)
  expect frame.list("")
    == [Entry { name: "film", kind: :oversized_file }, Entry { name: "photo", kind: :file(3) }]
  expect frame.read("photo") == "elg".bytes
  expect frame.read("film") fails :too_large
  expect frame.read_at("film", 0, 1) fails :too_large
}

test "a wide size never pushes out a field from the future" {
  camera = fresh(:second, [:wide_sizes])
  camera.write("film", "start")
  future.add_field("film", 0x3000, picture(1, 1530))
  before = audit()
  expect camera.resize("film", 5 << 30) fails :record_full
  expect audit() == before
}
