// The three generations take turns with a card that's nearly always full.

import hytte { Generation, Volume }
import random { Rng }
import hytte/device { Card }
import ./audit { audit }
import ./helpers { fresh, make_album, picture }
import ./test_card { TestCard }

with Card = TestCard { size: 28 }

fn change_something(volume: Volume, files: [Text], edit rng: Rng) {
  file = rng.choice(files) else panic("there are more files than turns")
  new_path = "{["", "/jul"][rng.below(2)]}/{"x".repeat(1 + rng.below(255))}"
  if rng.below(5) == 0 { return volume.remove(file) }

  {
    match rng.below(5) {
      0 => volume.set_field(file, 0x4000, picture(1, rng.below(760)))
      1 => volume.rename(file, new_path)
      2 => volume.write(new_path, "")
      3 => volume.copy_file(file, new_path)
      else => volume.write(file, picture(rng.below(256), rng.below(13_000)))
    }
  } catch :full | :exists {}
}

test "on a full card, removing always works, and no change overwrites a live block" (seed: u32) {
  set_time_limit(120s)
  make_album(fresh(:second, [:directory_indexes]), "jul", 56)

  var rng = random.new(seed)
  for _ in 0..50 {
    before = audit()
    old_blocks = copy Card.blocks
    files =
      before.filter_map((path, item) => if item.is_directory { none } else { some(copy path) })
    change_something(hytte.mount(Generation.all[rng.below(3)]), files, edit rng)

    // With its old headers back, the card has to be just as it was.
    var undone = Card.clone()
    for block in 0..2 {
      undone.blocks[block] = old_blocks.get(block) else panic("it's a header")
    }

    with Card = edit undone { expect audit() == before }
  }
}
