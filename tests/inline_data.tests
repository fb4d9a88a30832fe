import hytte
import hytte/device { Card, MemoryCard }
import ./audit { audit }
import ./future
import ./helpers { fresh, picture, sevens, used_blocks }

with Card = MemoryCard.new(100)

test "a file of up to 512 bytes takes no block, once the feature is on" {
  size = each(1, 512, 513)
  is_on = each(true, false)
  laptop = fresh(:third)
  if is_on { laptop.enable(:inline_data) }

  laptop.write("note", picture(1, size))
  expect laptop.read("note") == picture(1, size)
  expect used_blocks() == if is_on and size <= 512 { 1 } else { 2 }
}

test "a file moves out of its record as it grows, and back as it shrinks" {
  laptop = fresh(:third, [:inline_data, :wide_sizes])
  laptop.write("note", "ved")
  laptop.write_at("note", 4, "ovn")
  expect laptop.read_at("note", 2, 3) == ['d', 0, 'o'] and laptop.read_at("note", 8, 1) == []

  far = each(512, 5 << 30)
  laptop.write_at("note", far, "!")
  expect laptop.read_at("note", 0, 3) == "ved".bytes and audit().size == 2

  laptop.resize("note", 2)
  expect laptop.read("note") == "ve".bytes and used_blocks() == 1 and audit().size == 2
}

test "small copies take no block, and the frame reads them after a downgrade"
    with Card = MemoryCard.new(2000) {
  laptop = fresh(:third, [:directory_indexes, :inline_data])
  laptop.write("hilsen", "God jul!")
  laptop.write("tom", "")
  used = used_blocks()
  laptop.copy_file("hilsen", "hilsen2")
  laptop.copy_file("tom", "tom2")
  expect used_blocks() == used

  _ = laptop.downgrade(:first)
  frame = hytte.mount(:first)
  expect frame.read("hilsen") == "God jul!".bytes and frame.read("hilsen2") == "God jul!".bytes
  expect frame.read("tom2") == []
}

test "a copy is inline if a new file would be, even though its original has a block" {
  size = each(1, 512, 513)
  is_on = each(true, false)
  laptop = fresh(:third)
  laptop.write("note", picture(1, size))
  if is_on { laptop.enable(:inline_data) }

  laptop.copy_file("note", "kopi")
  expect laptop.read("kopi") == picture(1, size) and audit().get("/note") == audit().get("/kopi")
  expect used_blocks() == if is_on and size <= 512 { 2 } else { 3 }
  expect laptop.features().size == Int(is_on)
}

test "a small copy takes a block if its fields leave no room for its data" {
  unknown_size = each(1016, 1017)
  laptop = fresh(:third)
  laptop.write("note", picture(1, 512))
  future.add_field("note", 0x3000, picture(2, unknown_size))
  laptop.enable(:inline_data)

  laptop.copy_file("note", "kopi")
  expect laptop.read("kopi") == picture(1, 512) and audit().get("/note") == audit().get("/kopi")
  expect used_blocks() == if unknown_size == 1016 { 2 } else { 3 }
}

test "a file that's lengthened for a while gives a field the room that its inline data took"
    with Card = MemoryCard.new(2000) {
  laptop = fresh(:third, [:inline_data])
  laptop.write("a", sevens(512))
  future.add_field("a", 0x3000, picture(1, 300))
  expect used_blocks() == 1
  expect laptop.set_field("a", 0x4000, picture(2, 764)) fails :record_full

  laptop.resize("a", 513)
  laptop.set_field("a", 0x4000, picture(2, 764))
  laptop.resize("a", 512)
  expect laptop.read("a") == sevens(512)
  expect audit().get("/a")?.foreign_fields == [(0x3000, picture(1, 300)), (0x4000, picture(2, 764))]
}
