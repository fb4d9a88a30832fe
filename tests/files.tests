import hytte { Generation }
import hytte/device { Card, MemoryCard }
import ./helpers { fresh, names_in, picture }

with Card = MemoryCard.new(1000)

test "a file reads back in every generation" {
  data = picture(1, each(0, 1, 4096, 4097, 2_100_000))
  fresh(:first).write("a", data)
  for generation in Generation.all {
    volume = hytte.mount(generation)
    expect volume.read("a") == data and volume.stat("a") == :file(data.size)
  }
}

test "bytes that were cut off don't come back" {
  volume = fresh(:first)
  volume.write("a", "nordlys")
  volume.resize("a", 4)
  volume.write_at("a", 6, "!")
  expect volume.read("a") == concat(["nord", [0, 0], "!"])
  expect volume.read_at("a", 2, 2) == "rd".bytes
  expect volume.read_at("a", 6, 99) == "!".bytes
  expect volume.read_at("a", 1 << 56, 1 << 56) == []
}

test "each call needs the right kind of thing" {
  volume = fresh(:first)
  volume.make_directory("d")
  volume.write("f", "abc")
  directory = each("d", "")
  expect volume.write(directory, "x") fails :not_a_file
  expect volume.read(directory) fails :not_a_file
  expect volume.list("f") fails :not_a_directory
  expect volume.write("f/g", "x") fails :not_a_directory
  expect volume.write_at("g", 0, "x") fails :missing
  expect volume.read("f", max_bytes: 2) fails :over_max_bytes
  expect volume.read("f", max_bytes: 3) == "abc".bytes
}

test "the first generation's files stop just short of 4 GiB" {
  volume = fresh(:first)
  volume.write("a", "")
  volume.write_at("a", (1 << 32) - 3, "x")
  expect volume.write_at("a", (1 << 32) - 2, "x") fails :too_large
  expect volume.stat("a") == :file((1 << 32) - 2)
}

test "a write that doesn't fit leaves the old contents" {
  volume = fresh(:first)
  volume.write("a", picture(1, 2_000_000))
  expect volume.write("a", picture(2, 3_000_000)) fails :full
  expect volume.read("a") == picture(1, 2_000_000)
}

test "anything can be removed from a full card, however deep it is" with Card = MemoryCard.new(80) {
  volume = fresh(:first)
  for depth in 1..=20 { volume.make_directory("d/".repeat(depth)) }
  for number in 0..80 {
    volume.write("{number}", "x") catch :full { break }
  }

  expect volume.write("one more", "x") fails :full

  for depth in reverse 1..=20 { volume.remove("d/".repeat(depth)) }
  expect not names_in(volume, "").has("d")
}
