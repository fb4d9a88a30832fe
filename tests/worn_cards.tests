// A card that has worn out still answers questions.

import hytte { Generation }
import hytte/device { Card }
import ./cut_offs { cut_off_after_each_request }
import ./helpers { fresh, make_album, photo }
import ./questions { Question, answer_to }
import ./test_card { TestCard }

with Card = TestCard { size: 400 }

const last_photo: Text = photo("album", 299, :camera)

// The frame keeps no index, so the first lookup by a newer driver builds one.
fn make_unindexed_album() {
  frame = fresh(:first, [:directory_indexes])
  make_album(frame, "album", 300, :camera)
  frame.write(last_photo, "photo")
}

test "a card that fails every write can be read, and a change reports it" {
  make_unindexed_album()
  Card.requests_left = 0
  for generation in Generation.all {
    volume = hytte.mount(generation)
    expect volume.read(last_photo) == "photo".bytes
    expect volume.read_at(last_photo, 1, 3) == "hot".bytes
    expect volume.stat(last_photo) == :file(5)
    expect volume.field(last_photo, 0x4000) is none
    expect volume.stat("album/no") is none
    expect volume.read("album/no") fails :missing
    expect volume.write("album/new", "photo") fails :card_failed
  }
}

test "a card that fails partway through saving an index loses nothing" {
  make_unindexed_album()
  laptop = hytte.mount(:third)
  trials = cut_off_after_each_request(Card.clone(), failing => {
    var card = failing
    with Card = edit card { expect laptop.read(last_photo) == "photo".bytes }
    is_saved = card.requests_left != 0

    card.requests_left = none
    with Card = edit card {
      expect laptop.read(photo("album", 0, :camera)) == "x".bytes
      expect laptop.index_state("album") == :current
      for generation in Generation.all {
        volume = hytte.mount(generation)
        for number in 0..299 {
          expect volume.read(photo("album", number, :camera)) == "x".bytes
        }

        expect volume.read(last_photo) == "photo".bytes
      }
    }

    is_saved
  })

  expect trials > 7
}

// A read-only mount makes just the reads that its answer needs, and fails if one of those does.
test "wherever the card fails, a question gets the answer that a read-only mount gives"
    with Card = TestCard { size: 40 } {
  frame = fresh(:first, [:directory_indexes])
  make_album(frame, "jul", 15)
  make_album(frame, "jul/2026", 1)
  frame.write("jul/note", "god jul")
  frame.set_field("jul/note", 0x4000, "hilsen")

  question = each(Question.all)
  start = Card.clone()
  for path in ["jul/note", "jul/2026", "jul/no"] {
    for count in 0..20 {
      for worn in [
        TestCard { ..start, reads_left: count },
        TestCard { ..start, requests_left: count },
      ] {
        answers = [true, false].map(read_only => {
          laptop = hytte.mount(:third, read_only)
          var card = copy worn
          with Card = edit card { answer_to(question, laptop, path) }
        })

        expect answers[0] == answers[1]
      }
    }
  }
}
