// An index that doesn't fit costs a change no writes.

import hytte { Volume }
import hytte/device { Card }
import ./helpers { camera_photo, fresh, sevens, take_photos }
import ./test_card { TestCard }

// Adds to a film until not one more block fits, and returns its size.
fn fill_with_film(frame: Volume) -> Size {
  frame.write("film", "")
  var size = 0
  for step in [1 << 20, 4096] {
    loop {
      frame.write_at("film", size, sevens(step)) catch :full { break }
      size += step
    }
  }

  size
}

test "captions don't wear out a card that's too full for the index" {
  set_time_limit(120s)
  with Card = TestCard { size: 15_000 } {
    frame = fresh(:first, [:directory_indexes])
    take_photos(frame, 5000)
    frame.resize("film", fill_with_film(frame) - each(10, 20, 30) * 4096)

    Card.reset_counts()
    laptop = hytte.mount(:third)
    for number in 0..1000 { laptop.set_field(camera_photo(number), 0x4000, "Jul") }
    expect Card.blocks_written * 4096 <= 40 << 20

    laptop.remove("film")
    expect laptop.read(camera_photo(0)) == "x".bytes and laptop.index_state("DCIM") == :current
  }
}
