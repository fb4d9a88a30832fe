// A downgrade's work is in proportion to what it surveys and rewrites.

import hytte { Feature, Volume }
import hytte/device { Card }
import ./helpers { fresh, make_album, sevens, used_blocks }
import ./test_card { TestCard }

table Situation | card_size: Size | has_indexes: Bool {
  too_full      | 30_000          | true
  indexed       | 40_000          | true
  not_indexed   | 40_000          | false
}

fn day(number: Int) -> Text { "album/2026-12-24 jul {number.zero_pad(6)}" }

test "a downgrade of 10,000 directories reads at most 200 MiB" {
  set_time_limit(300s)
  situation = each(Situation.all)
  with Card = TestCard { size: situation.card_size } {
    laptop = fresh(:third, if situation.has_indexes { Feature.all } else { [:inline_data] })
    laptop.make_directory("album")
    for number in 0..10_000 {
      laptop.make_directory(day(number))
      laptop.write("{day(number)}/tekst.txt", "God jul!")
    }

    headers = [0, 1].map(block => Card.blocks.get(block).map(bytes => copy bytes))
    Card.reset_counts()
    if situation is :too_full {
      expect laptop.downgrade(:first) fails :full
      expect [0, 1].all(block => Card.blocks.get(block) == headers[block])
    } else {
      expect laptop.downgrade(:first) == []
    }

    expect Card.blocks_read * 4096 <= 200 << 20
    reader = hytte.mount(if situation is :too_full { :third } else { :first })
    for number in 0..10_000 {
      expect reader.read("{day(number)}/tekst.txt") == "God jul!".bytes
    }
  }
}

type Shape = wide | deep | two_levels | albums | comb

// Each has more blocks than a driver holds in memory, and an inline file in most directories.
fn Shape.make(self, laptop: Volume) {
  laptop.make_directory("top")
  if self is :two_levels {
    for half in 0..2 { laptop.make_directory("top/{half}") }
  }

  for number in 0..1100 {
    name = number.zero_pad(200)
    path = match self {
      :wide | :albums => "top/{name}"
      :two_levels => "top/{number % 2}/{name}"
      :deep | :comb => "new"
    }

    // Once indexes are on, each album is due for one, so its record has to grow.
    if self is :albums { make_album(laptop, path, 15) } else { laptop.make_directory(path) }
    laptop.write("{path}/note", "hei")
    if self is :comb {
      laptop.make_directory("new/side")
      laptop.write("new/side/note", "hei")
    }

    if self is :deep | :comb {
      laptop.rename("top", "new/d")
      laptop.rename("new", "top")
    }
  }
}

test "whatever a card's shape, a downgrade only reads each block a few times" {
  set_time_limit(300s)
  var start = TestCard { size: 12_000 }
  used = with Card = edit start {
    each(Shape.all).make(fresh(:third, [:inline_data]))
    used_blocks()
  }

  for has_indexes in [true, false] {
    for fits in [true, false] {
      var card = copy start
      with Card = edit card {
        laptop = hytte.mount(:third)
        if has_indexes { laptop.enable(:directory_indexes) }
        if not fits {
          laptop.write("film", sevens((12_000 - 2 * used - 1000) * 4096))
        }

        Card.reset_counts()
        if fits {
          _ = laptop.downgrade(:first)
        } else {
          expect laptop.downgrade(:first) fails :full
        }

        expect Card.blocks_read <= 8 * used
      }
    }
  }
}
