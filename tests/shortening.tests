// Shortening a file works on a full card.

import hytte { Feature, Generation, Volume }
import random
import hytte/device { Card }
import ../layout/pointer { Pointer, Tree }
import ../storage/blocks
import ../storage/headers
import ../storage/space { Space }
import ./audit { audit }
import ./helpers { fill_card, fresh, make_album, photo, picture, repeat_until_full, used_blocks }
import ./test_card { TestCard }

with Card = TestCard { size: 800 }

// Unlike `fill_card`, this gives the root many blocks, and an index if those are on.
fn crowd_the_root(volume: Volume) {
  first = volume.list("").size
  _ = repeat_until_full(done => volume.write("filler {first + done}", picture(done, 4096)))
}

test "a film can be shortened again and again, though the card is filled each time" {
  volume = if each(true, false) { fresh(:first) } else { fresh(:third, Feature.all) }
  film = picture(1, 3 << 20)
  volume.write("film", film)
  for size in [3_145_727, 1 << 20, 1] {
    crowd_the_root(volume)
    volume.resize("film", size)
    expect volume.read("film") == film[..size]
  }
}

test "the widest film can be shortened by a byte on a full card" {
  Card.size = each(40, 800)
  camera = fresh(:second, [:wide_sizes])
  camera.write("film", "")
  camera.write_at("film", (1 << 48) - 3, "abc")
  crowd_the_root(camera)
  camera.resize("film", (1 << 48) - 1)
  expect camera.read_at("film", (1 << 48) - 3, 9) == "ab".bytes
}

test "a file can be shortened though its directory has no room for it inline" {
  laptop = fresh(:third, Feature.all)
  make_album(laptop, "jul", 14)
  laptop.write(photo("jul", 3), picture(1, 600))
  fill_card(laptop)
  laptop.resize(photo("jul", 3), 512)
  expect laptop.read(photo("jul", 3)) == picture(1, 512) and audit().size == 17
}

test "a full card keeps five blocks free, and as many as its directories take" {
  fill_card(fresh(:first))
  expect used_blocks() == 800 - 4 - 5 - 1
}

// Leaves only the room that the directories take and `spare` blocks more, as earlier drivers did.
// The rest goes to fields of the root.
fn use_up_reserve(spare: Int) {
  var header = headers.read_for_change(:third).header
  var free = Space.new(header), tag: u16 = 0x9000
  while free.available > header.directory_blocks + spare {
    block = free.allocate(1).first
    blocks.write(block, blocks.zeros(1))
    root = Pointer { block: u32(block), checksum: blocks.checksum(blocks.zeros(1)) }
    expect header.root.fields.set(tag, Tree { root }.encode())
    tag += 1
  }

  free.save(edit header)
  headers.write(header)
}

test "a card that earlier drivers filled allows changes that take no room" {
  Card.size = 40
  volume = if each(true, false) { fresh(:first) } else { fresh(:third, Feature.all) }
  make_album(volume, "jul", 28)
  volume.write(photo("jul", 3), picture(1, 4000))
  fill_card(volume)
  use_up_reserve(spare: each(0..5))

  expect volume.write("new", picture(1, 4000)) fails :full
  volume.rename("filler", "fyll")
  for size in [3999, 512, 1] {
    volume.resize(photo("jul", 3), size)
    expect volume.read(photo("jul", 3)) == picture(1, size)
  }

  for number in 0..28 { volume.remove(photo("jul", number)) }
  for path in ["jul", "fyll"] { volume.remove(path) }
  expect audit().size == 1
}

// These straddle the limit of inline data, and the reach of each height of tree.
const sizes = [0, 1, 512, 513, 4097, 9000, (1 << 21) + 2, (1 << 30) + 2, (1 << 39) + 2]

test "however full the card is, any file can be shortened by any amount, or removed" (seed: u32) {
  set_time_limit(120s)
  Card.size = 56
  var rng = random.new(seed)
  features = Feature.all.filter(_ => rng.below(3) > 0)
  laptop = fresh(:third, features)
  writers = Generation.all.filter(generation => hytte.access(generation) is :read_write)

  // The fewer blocks the directories have off the file's path, the less room there is to spare.
  make_album(hytte.mount(writers[0]), "jul", [3, 14, 15, 28][rng.below(4)])
  for number in 0..3 {
    size = sizes[rng.below(sizes.size - Int(not features.has(:wide_sizes)))]
    for at in [0, max(size - 2, 0)] {
      laptop.write_at(photo("jul", number), at, "ab".first_bytes(size))
    }
  }

  for _ in 0..6 {
    volume = hytte.mount(writers[rng.below(writers.size)])
    fill_card(volume)
    path = photo("/jul", rng.below(3))
    var expected = audit()
    edit item = expected.get(path) else continue
    if item.contents.size == 0 or rng.below(6) == 0 {
      volume.remove(path)
      _ = expected.swap_remove(path)
    } else {
      size = min(item.contents.size - 1, sizes[rng.below(sizes.size)])
      volume.resize(path, size)
      item.contents.resize(size)
    }

    expect audit() == expected
  }
}
