import hytte
import hytte/device { Card, MemoryCard }

with Card = MemoryCard.new(1000)

test "a driver can't format with a feature from after its time" {
  expect hytte.format(:second, [:inline_data]) fails :unknown_feature
  expect hytte.mount(:third) fails :not_formatted
}

test "the flags decide who may mount" {
  hytte.format(:third, [:inline_data])
  expect hytte.mount(each(:first, :second)) fails :refused
  expect hytte.access(:second) == :refused and hytte.access(:third) == :read_write
}
