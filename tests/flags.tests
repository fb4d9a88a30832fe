import hytte { Generation }
import hytte/device { Card, MemoryCard }
import ../layout/features { Flags }
import ../storage/blocks
import ./future
import ./helpers { fresh }

with Card = MemoryCard.new(1000)

test "a driver can't format with a feature from after its time" {
  expect hytte.format(:second, [:inline_data]) fails :unknown_feature
  expect hytte.mount(:third) fails :not_formatted
}

test "a driver that may only read leaves the card alone" {
  hytte.format(:second, [:wide_sizes])
  hytte.mount(:second).write("a", "fjord")
  writes = Card.write.calls.size

  volume = if each(true, false) {
    hytte.mount(:first)
  } else {
    hytte.mount(:third, read_only: true)
  }

  expect volume.read("a") == "fjord".bytes
  expect volume.write("a", "fjell") fails :read_only
  expect volume.write_at("a", 1, "x") fails :read_only
  expect volume.resize("a", 0) fails :read_only
  expect volume.rename("a", "b") fails :read_only
  expect volume.remove("a") fails :read_only
  expect volume.set_field("a", 0x4000, "x") fails :read_only
  expect volume.downgrade(:first) fails :read_only
  expect volume.make_directory("d") fails :read_only
  expect Card.write.calls.size == writes
}

test "no generation writes under read_only, even where the flags would let it" {
  fresh(:first).write("a", "fjord")
  writes = Card.write.calls.size
  expect hytte.mount(each(Generation.all), read_only: true).remove("a") fails :read_only
  expect Card.write.calls.size == writes
}

test "the flags decide who may mount" {
  hytte.format(:third, [:inline_data])
  expect hytte.mount(each(:first, :second)) fails :refused
  expect hytte.access(:second) == :refused and hytte.access(:third) == :read_write
}

test "a driver that's already mounted obeys flags that appear later" {
  volume = fresh(each(Generation.all))
  volume.write("a", "fjord")
  may_read = each(true, false)
  future.set_flags(
    if may_read { Flags { needed_to_write: 8 } } else { Flags { needed_to_read: 8 } }
  )
  writes = Card.write.calls.size

  if may_read {
    expect volume.read("a") == "fjord".bytes
    expect volume.remove("a") fails :read_only
  } else {
    expect volume.read("a") fails :refused
    expect volume.remove("a") fails :refused
  }

  expect hytte.format(volume.generation) fails :already_formatted
  expect Card.write.calls.size == writes
}

test "a feature is only turned on by a driver that knows it, and may write" {
  camera = fresh(:second)
  expect camera.enable(:inline_data) fails :unknown_feature
  camera.enable(:wide_sizes)
  expect camera.features() == [:wide_sizes] and hytte.access(:first) == :read_only

  future.set_flags(Flags { needed_to_write: 2 })
  expect camera.enable(:wide_sizes) fails :read_only
}

test "a volume from the future isn't mended or formatted, even with one header torn" {
  fresh(:first).write("a", "fjord")
  future.set_flags(each(Flags { needed_to_write: 1 << 31 }, Flags { needed_to_read: 1 << 31 }))
  blocks.write(each(0, 1), blocks.zeros(1))
  writes = Card.write.calls.size

  generation = each(Generation.all)
  expect hytte.format(generation) fails :already_formatted
  if hytte.access(generation) is not :refused {
    expect hytte.mount(generation).remove("a") fails :read_only
  }

  expect Card.write.calls.size == writes
}

test "a card that can't be read isn't taken for a blank one" {
  Card.read.answer_next(:failed)
  expect hytte.format(:first) fails :card_failed
  expect Card.write never called
}
