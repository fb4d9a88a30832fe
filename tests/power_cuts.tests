import hytte { Access, Feature, Generation }
import random
import hytte/device { Card }
import ./audit { Item, audit }
import ./contents { Contents }
import ./cut_offs { cut_power_after_each_request, is_finished }
import ./helpers { fresh, make_album, photo, picture }
import ./test_card { TestCard }

type Change = overwrite | rename | remove | reindex | enable | downgrade

data State { items: Map<Text, Item>, access: List<Access> }

fn state_of(edit card: TestCard) -> State {
  with Card = edit card {
    State { items: audit(), access: Generation.all.map(generation => hytte.access(generation)) }
  }
}

fn card_before(change: Change) -> TestCard {
  var card = TestCard { size: 60 }
  with Card = edit card {
    laptop = fresh(:third, if change is :downgrade { Feature.all } else { [:directory_indexes] })
    make_album(laptop, "jul", 20)
    laptop.write("jul/note", "god jul")
    laptop.write("film", picture(1, 20_000))
    if change is :downgrade { laptop.write_at("film", 1 << 32, "end") }
    if change is :reindex { hytte.mount(:first).remove(photo("jul", 1)) }
  }

  card
}

fn make(change: Change) {
  match change {
    :overwrite => hytte.mount(:first).write("film", picture(2, 30_000))
    :rename => hytte.mount(:first).rename(photo("jul", 0), "moved")
    :remove => hytte.mount(:second).remove(photo("jul", 0))
    :reindex => _ = hytte.mount(:second).stat("jul/note")
    :enable => hytte.mount(:third).enable(:inline_data)
    :downgrade => _ = hytte.mount(:third).downgrade(:first)
  }
}

test "a change that's cut off at any point is whole or not made at all" {
  change = each(Change.all)
  var start = card_before(change)
  before = state_of(edit start)
  var finished = copy start
  with Card = edit finished { make(change) }
  after = state_of(edit finished)

  cut_power_after_each_request(
    start,
    (edit card) => {
      is_done = with Card = edit card { is_finished(() => make(change)) }
      if change is not :reindex { return is_done }

      // A lookup answers even if it's cut off, so only the card can say whether it was.
      expect is_done
      card.requests_left != 0
    },
    (edit card, is_done) => {
      state = state_of(edit card)
      expect state == after or (state == before and not is_done)
    },
  )
}

// The card is small, so that each attempt reuses blocks that the one before it freed.
test "a run of failures and power cuts never loses a write that had finished" (seed: u32) {
  var card = TestCard { size: 16 }, rng = random.new(seed)
  with Card = edit card { fresh(:first).write("log", picture(0, 9000)) }

  var possible: List<Int> = [0]
  for version in 1..100 {
    card.requests_left = rng.below(12)
    is_done = with Card = edit card {
      is_finished(() => hytte.mount(:first).write("log", picture(version, 9000)))
    }

    if is_done { possible.clear() }
    possible.push(version)
    if rng.below(2) == 0 { card.pull_out(edit rng) }

    contents = state_of(edit card).items.get("/log")?.contents
    expect possible.any(candidate => contents == Contents.of(picture(candidate, 9000)))
  }
}
