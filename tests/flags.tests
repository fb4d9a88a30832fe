import hytte
import hytte/device { Card, MemoryCard }

with Card = MemoryCard.new(1000)

test "a driver can't format with a feature from after its time" {
  expect hytte.format(:second, [:inline_data]) fails :unknown_feature
  expect hytte.mount(:third) fails :not_formatted
}

test "a driver that may only read leaves the card alone" {
  hytte.format(:second, [:wide_sizes])
  hytte.mount(:second).write("a", "fjord")
  writes = Card.write.calls.size

  volume = if each(true, false) {
    hytte.mount(:first)
  } else {
    hytte.mount(:third, read_only: true)
  }

  expect volume.read("a") == "fjord".bytes
  expect volume.write("a", "fjell") fails :read_only
  expect volume.write_at("a", 1, "x") fails :read_only
  expect volume.resize("a", 0) fails :read_only
  expect volume.rename("a", "b") fails :read_only
  expect volume.remove("a") fails :read_only
  expect volume.make_directory("d") fails :read_only
  expect Card.write.calls.size == writes
}

test "the flags decide who may mount" {
  hytte.format(:third, [:inline_data])
  expect hytte.mount(each(:first, :second)) fails :refused
  expect hytte.access(:second) == :refused and hytte.access(:third) == :read_write
}
