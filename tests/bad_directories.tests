// A directory's block that has decayed, or that the card can't read, only hides its own names.

import hytte { Generation, Volume }
import random
import xxh
import hytte/device { Card }
import ../driver/trails { Trail }
import ../layout/pointer { Pointer }
import ../layout/records { Record }
import ../storage/blocks
import ./audit { audit }
import ./forgery { forge }
import ./helpers { fresh, make_album, photo, photo_name, picture, record_of }
import ./test_card { TestCard }

type Fault = decayed | unreadable

fn Fault.strike(self, edit card: TestCard, block: Int) {
  match self {
    :decayed => card.flip_a_bit(block)
    :unreadable => card.unreadable_block = block
  }
}

fn Fault.explains(self, problem: hytte.Error) -> Bool {
  if self is :decayed { problem is :damaged(_) } else { problem is :card_failed }
}

fn Fault.stops(self, call: fn() fails hytte.Error) -> Bool {
  call() catch problem { return @explains(problem) }
  false
}

// One of the blocks just below the top of the directory's tree.
fn block_of(directory: Str, position: Int) -> Int {
  Pointer.load(blocks.read(record_of(directory).tree.root.block, 1), position * 8).block
}

fn expect_photos(numbers: [Int]) {
  for generation in Generation.all {
    volume = hytte.mount(generation)
    for number in numbers {
      expect volume.read(photo("DCIM", number, :camera)) == "x".bytes
    }
  }
}

fn numbers_in(from: Int, to: Int) -> List<Int> { List.filled_by(to - from, at => from + at) }

test "the frame's changes to an album with a bad block hide no more photos" {
  set_time_limit(300s)
  var card = TestCard { size: 8000 }
  block = with Card = edit card {
    make_album(fresh(:second, [:directory_indexes]), "DCIM", 5000, :camera)
    expect record_of("DCIM").size == 47
    block_of("DCIM", 33)
  }

  fault = each(Fault.all)
  fault.strike(edit card, block)
  with Card = edit card {
    sound = numbers_in(0, 3531) + numbers_in(3638, 5000)
    expect_photos(sound)
    hytte.mount(:first).set_field(photo("DCIM", 0, :camera), 0x4000, "Jul")
    expect_photos(sound)
    hytte.mount(:first).remove(photo("DCIM", 1, :camera))
    expect_photos(sound.filter(number => number != 1))

    for generation in Generation.all {
      volume = hytte.mount(generation)
      expect fault.stops(() => _ = volume.read(photo("DCIM", 3531, :camera)))
      expect fault.stops(() => volume.write(photo("DCIM", 3531, :camera), "x"))
      expect fault.stops(() => _ = volume.stat("DCIM/no"))
      expect fault.stops(() => volume.write("DCIM/no", "x"))
      expect fault.stops(() => _ = volume.list("DCIM"))
    }
  }
}

test "with no index, the photos on both sides of a decayed block are read"
    with Card = TestCard { size: 2000 } {
  make_album(fresh(:first), "DCIM", 300, :camera)
  Card.flip_a_bit(block_of("DCIM", 1))
  expect_photos(numbers_in(0, 107) + numbers_in(214, 300))
  for generation in Generation.all {
    for number in 107..214 {
      expect hytte.mount(generation).read(photo("DCIM", number, :camera)) fails :damaged(_)
    }
  }
}

test "an album whose last block has decayed stops a downgrade, but can be renamed and read"
    with Card = TestCard { size: 2000 } {
  laptop = fresh(:third, [:directory_indexes, :inline_data])
  make_album(laptop, "DCIM", 300, :camera)
  expect record_of("DCIM").size == 4
  Card.flip_a_bit(block_of("DCIM", 3))

  Card.reset_counts()
  expect laptop.downgrade(:first) fails :damaged(_)
  expect laptop.remove(photo("DCIM", 0, :camera)) fails :damaged(_)
  expect laptop.write("DCIM/ny.jpg", "x") fails :damaged(_)
  expect laptop.remove("DCIM") fails :not_empty
  expect Card.blocks_written == 0 and hytte.access(:first) == :refused

  laptop.rename("DCIM", "old")
  expect laptop.read(photo("old", 0, :camera)) == "x".bytes
}

type Change = write | caption | copy_out | move_out | remove | create

// `sound` has the paths that aren't in the bad block, and is brought up to date.
fn Change.make(self, volume: Volume, path: Text, turn: Int, edit sound: Set<Text>) {
  match self {
    :write => volume.write(path, "")
    :caption => volume.set_field(path, 0x4000, picture(turn, 700))
    :copy_out => volume.copy_file(path, "best/{turn}")
    :move_out => volume.rename(path, "best/{turn}")
    :remove => volume.remove(path)
    :create => volume.write(photo("jul", 100 + turn), "")
  }

  if self is :move_out | :remove { _ = sound.swap_remove(path) }
  if self is :create { sound.add(photo("jul", 100 + turn)) }
}

test "whichever block is bad, and whoever changes the directory, only that block's names are lost" (
  seed: u32,
) {
  set_time_limit(120s)
  var rng = random.new(seed), card = TestCard { size: 60 }
  (count, fault) = (15 + rng.below(42), Fault.all[rng.below(2)])
  position = rng.below(count.ceil_div(14))
  block = with Card = edit card {
    maker =
      fresh(Generation.all[rng.below(3)], if rng.below(4) > 0 { [:directory_indexes] } else { [] })
    maker.make_directory("best")
    make_album(maker, "jul", count)
    block_of("jul", position)
  }

  intact = copy card.blocks.get(block) else panic("it's in use")
  fault.strike(edit card, block)
  hidden = numbers_in(position * 14, min(position * 14 + 14, count)).map(n => photo("jul", n))
  var sound =
    Set.of(numbers_in(0, count).map(n => photo("jul", n)).filter(path => not hidden.has(path)))
  with Card = edit card {
    for turn in 0..6 {
      volume = hytte.mount(Generation.all[rng.below(3)])
      path = copy rng.choice(sound.keys()) else break
      change = Change.all[rng.below(Change.all.size)]

      change.make(volume, path, turn, edit sound) catch problem {
        // The others may need the directory's last block, or to know that a name is free.
        expect change is not :write | :copy_out and fault.explains(problem)
      }

      for generation in Generation.all {
        reader = hytte.mount(generation)
        for name in sound { expect reader.stat(name) == :file(0) }
        name = hidden[rng.below(hidden.size)]
        expect fault.stops(() => _ = reader.stat(name))
          and fault.stops(() => reader.write(name, ""))
        expect fault.stops(() => _ = reader.list("jul"))
      }
    }
  }

  // With the block restored, nothing turns out to have been lost, or made twice.
  card.blocks[block] = intact
  card.unreadable_block = none
  with Card = edit card {
    expect audit().keys().count(path => path.starts_with("/jul/")) == sound.size + hidden.size
  }
}

test "an index that leads to a bad block first still finds a name with the same hash" {
  expect xxh.xxh32("78420.jpg") == xxh.xxh32("119824.jpg")
  var card = TestCard { size: 60 }
  block = with Card = edit card {
    camera = fresh(:second, [:directory_indexes])
    camera.write("78420.jpg", "")
    for number in 0..30 { camera.write(photo("", number), "") }
    camera.write("119824.jpg", "x")
    block_of("", 0)
  }

  fault = each(Fault.all)
  fault.strike(edit card, block)
  with Card = edit card {
    camera = hytte.mount(:second)
    expect camera.read("119824.jpg") == "x".bytes
    expect fault.stops(() => _ = camera.stat("78420.jpg"))
    expect camera.stat("no") is none  // The index is current, so it can't be in the bad block.
  }
}

// The album's 515 blocks lie under two blocks of pointers.
test "a bad block of pointers only hides the names below it" {
  var card = TestCard { size: 1100 }
  position = each(0, 1)
  block = with Card = edit card {
    fresh(:first).make_directory("jul")
    all = List.filled_by(515 * 14, n => Record { kind: :file, name: photo_name(n) })
    forge(:first, (edit tx) => {
      var trail = Trail.open(edit tx, ["jul"])
      trail.directory.replace_all(edit tx, record_of("jul"), all)
      trail.save(edit tx)
    })

    block_of("jul", position)
  }

  fault = each(Fault.all)
  fault.strike(edit card, block)
  with Card = edit card {
    frame = hytte.mount(:first)
    ends = [photo("jul", 512 * 14 - 1), photo("jul", 512 * 14)]
    expect fault.stops(() => _ = frame.stat(ends[position]))
    expect frame.stat(ends[1 - position]) == :file(0)
  }
}

test "a name that may be in a block that can't be read is a card failure, beside decay too"
    with Card = TestCard { size: 60 } {
  frame = fresh(:first)
  make_album(frame, "jul", 42)
  unreadable = each(0, 1)
  Card.flip_a_bit(block_of("jul", 1 - unreadable))
  Card.unreadable_block = block_of("jul", unreadable)
  expect frame.stat(photo("jul", 41)) == :file(0)
  expect frame.stat("jul/no") fails :card_failed
}
