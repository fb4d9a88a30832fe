// A card that can't read one of its headers still answers questions, and is never written to.

import hytte { Generation }
import hytte/device { Card }
import ./helpers { camera_photo, fresh, take_photos }
import ./test_card { TestCard }

with Card = TestCard { size: 2000 }

test "photos can be rescued with either header alone" {
  take_photos(fresh(:first, [:directory_indexes]), 300)
  Card.unreadable_block = each(0, 1)
  Card.reset_counts()
  for generation in Generation.all {
    volume = hytte.mount(generation)
    expect volume.list("DCIM").size == 300 and volume.read(camera_photo(299)) == "x".bytes
    expect volume.write("a", "x") fails :card_failed
    expect hytte.format(generation) fails :card_failed
  }

  expect Card.blocks_written == 0
}

test "the flags of the header that can be read still count" {
  fresh(:third, [:directory_indexes]).enable(:inline_data)
  Card.unreadable_block = each(0, 1)
  expect hytte.mount(:first) fails :refused
  expect hytte.mount(:third).features() == [:directory_indexes, :inline_data]
}

test "a card with one header unreadable and the other decayed isn't taken for a blank one" {
  _ = fresh(:first, [:directory_indexes])
  unreadable = each(0, 1)
  Card.unreadable_block = unreadable
  Card.flip_a_bit(1 - unreadable)
  for generation in Generation.all { expect hytte.mount(generation) fails :card_failed }
}
