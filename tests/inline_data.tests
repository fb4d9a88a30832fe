import hytte/device { Card, MemoryCard }
import ./audit { audit }
import ./helpers { fresh, picture, used_blocks }

with Card = MemoryCard.new(100)

test "a file of up to 512 bytes takes no block, once the feature is on" {
  size = each(1, 512, 513)
  is_on = each(true, false)
  laptop = fresh(:third)
  if is_on { laptop.enable(:inline_data) }

  laptop.write("note", picture(1, size))
  expect laptop.read("note") == picture(1, size)
  expect used_blocks() == if is_on and size <= 512 { 1 } else { 2 }
}

test "a file moves out of its record as it grows, and back as it shrinks" {
  laptop = fresh(:third, [:inline_data, :wide_sizes])
  laptop.write("note", "ved")
  laptop.write_at("note", 4, "ovn")
  expect laptop.read_at("note", 2, 3) == ['d', 0, 'o'] and laptop.read_at("note", 8, 1) == []

  far = each(512, 5 << 30)
  laptop.write_at("note", far, "!")
  expect laptop.read_at("note", 0, 3) == "ved".bytes and audit().size == 2

  laptop.resize("note", 2)
  expect laptop.read("note") == "ve".bytes and used_blocks() == 1 and audit().size == 2
}
