// A downgrade's work is in proportion to what it surveys and rewrites.

import hytte { Feature }
import hytte/device { Card }
import ./helpers { fresh }
import ./test_card { TestCard }

table Situation | card_size: Size | has_indexes: Bool {
  too_full      | 30_000          | true
  indexed       | 40_000          | true
  not_indexed   | 40_000          | false
}

fn day(number: Int) -> Text { "album/2026-12-24 jul {number.zero_pad(6)}" }

test "a downgrade of 10,000 directories reads at most 200 MiB" {
  set_time_limit(300s)
  situation = each(Situation.all)
  with Card = TestCard { size: situation.card_size } {
    laptop = fresh(:third, if situation.has_indexes { Feature.all } else { [:inline_data] })
    laptop.make_directory("album")
    for number in 0..10_000 {
      laptop.make_directory(day(number))
      laptop.write("{day(number)}/tekst.txt", "God jul!")
    }

    headers = [0, 1].map(block => Card.blocks.get(block).map(bytes => copy bytes))
    Card.reset_counts()
    if situation is :too_full {
      expect laptop.downgrade(:first) fails :full
      expect [0, 1].all(block => Card.blocks.get(block) == headers[block])
    } else {
      expect laptop.downgrade(:first) == []
    }

    expect Card.blocks_read * 4096 <= 200 << 20
    reader = hytte.mount(if situation is :too_full { :third } else { :first })
    for number in 0..10_000 {
      expect reader.read("{day(number)}/tekst.txt") == "God jul!".bytes
    }
  }
}
