import hytte { Feature, Generation }
import hytte/device { Card, MemoryCard }
import ../layout/features { Flags }
import ../storage/views { View }
import ./audit { audit }
import ./future
import ./helpers { fresh, picture, used_blocks }

with Card = MemoryCard.new(1000)

fn fields_of(path: Str) -> List<(u16, List<u8>)> {
  audit().get(path)?.foreign_fields else panic("{path} is missing")
}

test "fields from the future survive every edit" {
  volume = fresh(each(Generation.all))
  for feature in Feature.all {
    if volume.generation.knows(feature) { volume.enable(feature) }
  }

  volume.make_directory("d")
  volume.write("d/f", "old")
  for path in ["", "d", "d/f"] {
    future.add_field(path, 0x3fff, picture(1, 1500))
    future.add_field(path, 0x9000, "thumb")
    future.add_field(path, 0, "")
  }

  before = ["", "/d", "/d/f"].map(fields_of)
  expect before.all(fields => fields.size == 3)

  long_name = "x".repeat(255)
  volume.write("d/f", picture(2, 9000))
  volume.write_at("d/f", 20_000, "new")
  volume.resize("d/f", 100)
  volume.set_field("d/f", 0x4000, "")
  volume.set_field("d/f", 0x4000, none)
  volume.rename("d/f", "d/{long_name}")
  volume.rename("d", "e")
  expect ["", "/e", "/e/{long_name}"].map(fields_of) == before
}

test "the header's unknown flags and spare bytes survive" {
  volume = fresh(each(Generation.all))
  future.set_flags(Flags { optional: 0xf0 })
  future.fill_spare_bytes(7)
  volume.write("a", "x")

  header = View.open(:first).header
  expect header.flags == Flags { optional: 0xf0 } and header.spare == List.filled(80, u8(7))
}

test "turning features on and off leaves the flags from the future alone" {
  volume = fresh(each(:second, :third))
  future.set_flags(Flags { optional: 0xffff_fffe })
  for feature in Feature.all {
    if volume.generation.knows(feature) { volume.enable(feature) }
  }

  needed_to_read = u32(Int(volume.generation is :third))
  expect View.open(:third).header.flags
    == Flags { optional: 0xffff_ffff, needed_to_write: 1, needed_to_read }

  expect volume.downgrade(:first) == []
  expect View.open(:first).header.flags == Flags { optional: 0xffff_ffff }
}

test "removing a record frees the blocks of fields that the driver doesn't know" {
  volume = fresh(:first)
  volume.write("a", "x")
  future.add_field("a", 0x9000, "thumb")
  volume.remove("a")
  expect used_blocks() == 0
}

test "an application has 768 bytes of each record" {
  volume = fresh(:first)
  volume.write("a", "")
  volume.set_field("a", 0x4000, picture(1, 760))
  expect volume.set_field("a", 0x7fff, "x") fails :record_full
  expect volume.set_field("a", 0x4000, picture(2, 70_000)) fails :record_full
  expect volume.field("a", 0x7fff) is none

  volume.set_field("a", 0x7fff, "")
  expect volume.field("a", 0x4000) == picture(1, 760)
}
