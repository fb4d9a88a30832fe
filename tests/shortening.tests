// Shortening a file works on a full card.

import hytte { Feature }
import hytte/device { Card }
import ./audit { audit }
import ./helpers { fill_card, fill_with_files, fresh, make_album, photo, picture }
import ./test_card { TestCard }

with Card = TestCard { size: 800 }

test "a film can be shortened again and again, though the card is filled each time" {
  volume = if each(true, false) { fresh(:first) } else { fresh(:third, Feature.all) }
  film = picture(1, 3 << 20)
  volume.write("film", film)
  for size in [3_145_727, 1 << 20, 1] {
    fill_with_files(volume)
    volume.resize("film", size)
    expect volume.read("film") == film[..size]
  }
}

test "the widest film can be shortened by a byte on a full card" {
  Card.size = each(40, 800)
  camera = fresh(:second, [:wide_sizes])
  camera.write("film", "")
  camera.write_at("film", (1 << 48) - 3, "abc")
  fill_with_files(camera)
  camera.resize("film", (1 << 48) - 1)
  expect camera.read_at("film", (1 << 48) - 3, 9) == "ab".bytes
}

test "a file can be shortened though its directory has no room for it inline" {
  laptop = fresh(:third, Feature.all)
  make_album(laptop, "jul", 14)
  laptop.write(photo("jul", 3), picture(1, 600))
  fill_card(laptop)
  laptop.resize(photo("jul", 3), 512)
  expect laptop.read(photo("jul", 3)) == picture(1, 512) and audit().size == 17
}
