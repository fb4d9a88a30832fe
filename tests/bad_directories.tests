// A directory's block that has decayed, or that the card can't read, only hides its own names.

import hytte { Generation }
import hytte/device { Card }
import ../layout/pointer { Pointer }
import ../storage/blocks
import ./helpers { camera_photo, fresh, record_of, take_photos }
import ./test_card { TestCard }

type Fault = decayed | unreadable

fn Fault.strike(self, edit card: TestCard, block: Int) {
  match self {
    :decayed => card.flip_a_bit(block)
    :unreadable => card.unreadable_block = block
  }
}

fn Fault.stops(self, call: fn() fails hytte.Error) -> Bool {
  call() catch problem {
    return if self is :decayed { problem is :damaged(_) } else { problem is :card_failed }
  }

  false
}

// The directory has to have from 2 to 512 blocks.
fn block_of(directory: Str, position: Int) -> Int {
  Pointer.load(blocks.read(record_of(directory).tree.root.block, 1), position * 8).block
}

fn expect_photos(numbers: [Int]) {
  for generation in Generation.all {
    volume = hytte.mount(generation)
    for number in numbers { expect volume.read(camera_photo(number)) == "x".bytes }
  }
}

fn numbers_in(from: Int, to: Int) -> List<Int> { List.filled_by(to - from, at => from + at) }

test "the frame's changes to an album with a bad block hide no more photos" {
  set_time_limit(300s)
  var card = TestCard { size: 8000 }
  block = with Card = edit card {
    take_photos(fresh(:second, [:directory_indexes]), 5000)
    expect record_of("DCIM").size == 47
    block_of("DCIM", 33)
  }

  fault = each(Fault.all)
  fault.strike(edit card, block)
  with Card = edit card {
    sound = numbers_in(0, 3531) + numbers_in(3638, 5000)
    expect_photos(sound)
    hytte.mount(:first).set_field(camera_photo(0), 0x4000, "Jul")
    expect_photos(sound)
    hytte.mount(:first).remove(camera_photo(1))
    expect_photos(sound.filter(number => number != 1))

    for generation in Generation.all {
      volume = hytte.mount(generation)
      expect fault.stops(() => _ = volume.read(camera_photo(3531)))
      expect fault.stops(() => volume.write(camera_photo(3531), "x"))
      expect fault.stops(() => _ = volume.stat("DCIM/no"))
      expect fault.stops(() => volume.write("DCIM/no", "x"))
      expect fault.stops(() => _ = volume.list("DCIM"))
    }
  }
}

test "with no index, the photos on both sides of a decayed block are read"
    with Card = TestCard { size: 2000 } {
  take_photos(fresh(:first), 300)
  Card.flip_a_bit(block_of("DCIM", 1))
  expect_photos(numbers_in(0, 107) + numbers_in(214, 300))
  for generation in Generation.all {
    for number in 107..214 {
      expect hytte.mount(generation).read(camera_photo(number)) fails :damaged(_)
    }
  }
}
