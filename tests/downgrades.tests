import hytte { Feature, Split }
import random
import tasks
import hytte/device { Card, MemoryCard }
import ../driver/paths
import ../driver/trails { Trail }
import ../layout/features { Flags }
import ../layout/records { Record }
import ../storage/views { View }
import ./audit { audit }
import ./forgery { forge }
import ./future
import ./helpers { fresh, names_in, photo, picture, record_of }

with Card = MemoryCard.new(200)

test "a downgrade turns off only what's in the way, and changes no file or field" {
  laptop = fresh(:third, Feature.all)
  future.set_flags(Flags { ..Flags.of(Feature.all), optional: 0x81 })
  for path in ["a", "a/b", "a/c", "a/d"] { laptop.make_directory(path) }
  for number in 0..30 {
    laptop.write(photo("a/b", number), picture(number, number * 20))
  }

  laptop.write("note", "hei")
  for path in ["a/b", "note"] { future.add_field(path, 0x9000, "thumb") }
  before = audit()

  if each(true, false) {
    expect laptop.downgrade(:second) == [] and audit() == before
    expect laptop.features() == [:directory_indexes, :wide_sizes]
    expect hytte.access(:second) == :read_write and hytte.access(:first) == :read_only
  }

  expect laptop.downgrade(:first) == [] and audit() == before
  expect View.open(:first).header.flags == Flags { optional: 0x81 }
  expect laptop.index_state("a/b") == :current

  frame = hytte.mount(:first)
  frame.write_at("note", 3, "a")
  expect frame.read("note") == "heia".bytes
}

test "a wide file is split into parts that hold all of its bytes" {
  camera = fresh(:second, [:wide_sizes])
  camera.make_directory("d")
  camera.write("d/film", "0")
  for n in 1..=4 { camera.write_at("d/film", (n << 30) - 1, "<{n}") }
  camera.set_field("d/film", 0x4000, "nordlys")
  for tag in [u16(0x9000), 0x0003, 0x7fff] { future.add_field("d/film", tag, "thumb") }
  fields = audit().get("/d/film")?.foreign_fields

  parts = List.filled_by(5, n => "/d/film.00{n + 1}")
  expect camera.downgrade(:second) == []
  expect camera.downgrade(:first) == [Split { path: "/d/film", parts }]
  expect audit().get("/d/film.001")?.foreign_fields == fields

  frame = hytte.mount(:first)
  expect frame.stat("d/film") is none and frame.read(parts[4]) == "4".bytes
  expect frame.field(parts[0], 0x4000) == copy "nordlys".bytes
  for n in 0..4 {
    expect frame.read_at(parts[n], 0, 1) == "{n}".bytes
    expect frame.read_at(parts[n], (1 << 30) - 1, 9) == "<".bytes
  }
}

test "a file of over a thousand parts keeps its bytes, under the longest of names"
    with Card = MemoryCard.new(400) {
  camera = fresh(:second, [:wide_sizes])
  film = "x".repeat(255)
  camera.write(film, "")
  marked = [0, 511, 512, 513, 1024]
  for n in marked { camera.write_at(film, n << 30, n.zero_pad(4)) }

  parts = List.filled_by(1025, n => "/{"x".repeat(250)}.{(n + 1).zero_pad(4)}")
  expect camera.downgrade(:first) == [Split { path: "/{film}", parts }]
  for n in marked {
    expect hytte.mount(:first).read_at(parts[n], 0, 4) == n.zero_pad(4).bytes
  }

  expect audit().size == 1026
}

test "a part never takes a name that's in use, or one that's too long" {
  camera = fresh(:second, [:wide_sizes])
  stem = "ø".repeat(126)
  camera.write("film.002", "mine")
  for name in ["film", "{stem}a", "{stem}b"] {
    camera.write(name, name)
    camera.resize(name, 1 << 32)
  }

  splits = camera.downgrade(:first)
  expect splits.map(split => split.parts[0])
    == ["/film~2.001", "/{"ø".repeat(125)}.001", "/{"ø".repeat(124)}~2.001"]
  for split in splits {
    expect camera.read_at(split.parts[0], 0, split.path.size - 1) == split.path[1..].bytes
  }

  expect camera.read("film.002") == "mine".bytes
  expect names_in(camera, "").size == 13 and audit().size == 14
}

test "a downgrade that doesn't fit changes nothing" {
  laptop = fresh(:third, [:inline_data])
  for number in 0..200 { laptop.write("{number}", "x") }
  before = audit()
  expect laptop.downgrade(:first) fails :full
  expect audit() == before and hytte.access(:first) == :refused
}

// Downgrades a card of 256 KiB that has files of these sizes, all holes, in 16 MiB of memory.
fn count_parts(sizes: [Size], name_size: Size) -> Int {
  tasks.isolated(limits: tasks.Limits { memory: 16 << 20 }, () => {
    with Card = MemoryCard.new(64) {
      camera = fresh(:second, [:wide_sizes])
      for number, size in sizes {
        camera.write(number.zero_pad(name_size), "")
        camera.resize(number.zero_pad(name_size), size)
      }

      camera.downgrade(:first).sum(split => split.parts.size)
    }
  })
}

test "a split that can't fit is refused before it fills the memory" {
  expect count_parts([1 << 48], 240) fails hytte.Error.full
}

test "a split's memory depends on the card, and not on the sizes of its files" (seed: u32) {
  var rng = random.new(seed)
  size = 1 << (32 + rng.below(17))
  sizes = List.filled(1 << rng.below(8), Size(size))
  name_size = 3 + rng.below(253)

  part_count = sizes.size * (size >> 30)
  made = count_parts(sizes, name_size) catch hytte.Error(problem) {
    note_size = 36 + name_size
    expect problem is :full and part_count * (32 + name_size + note_size) > 80_000
    return
  }

  expect made == part_count
}

test "a downgrade stops at a directory that's in two places" {
  laptop = fresh(:third, [:inline_data])
  for path in ["a", "a/b"] { laptop.make_directory(path) }
  forge(:third, (edit tx) => paths.attach(edit tx, ["twin"], record_of("a")))
  expect laptop.downgrade(:first) fails :damaged("a directory is in two places")
}

test "a downgrade doesn't write one directory's records into another of the same name" {
  laptop = fresh(:third, [:inline_data])
  for path in ["a", "b"] { laptop.make_directory(path) }
  laptop.write("a/photo", picture(1, 5000))
  laptop.write("b/note", "hei")

  forge(:third, (edit tx) => {
    record = paths.detach(edit tx, ["b"])
    var trail = Trail.open(edit tx, [])
    trail.directory.add(edit tx, Record { ..record, name: "a" })
    trail.save(edit tx)
  })

  expect laptop.downgrade(:first) fails :damaged("two directories have the same path")
  expect laptop.read("a/photo") == picture(1, 5000)
}
