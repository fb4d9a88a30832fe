// A card that can't read one of its headers still answers questions, and is never written to.

import hytte { Generation, Volume }
import hytte/device { Card }
import ../layout/features { Flags }
import ../storage/blocks
import ./future
import ./helpers { fresh, make_album, photo }
import ./questions { Question, answer_to }
import ./test_card { TestCard }

with Card = TestCard { size: 2000 }

test "photos can be rescued with either header alone" {
  make_album(fresh(:first, [:directory_indexes]), "DCIM", 300, :camera)
  Card.unreadable_block = each(0, 1)
  Card.reset_counts()
  for generation in Generation.all {
    volume = hytte.mount(generation)
    expect volume.list("DCIM").size == 300 and volume.read(photo("DCIM", 299, :camera)) == "x".bytes
    expect volume.write("a", "x") fails :card_failed
    expect hytte.format(generation) fails :card_failed
  }

  expect Card.blocks_written == 0
}

test "the flags of the header that can be read still count" {
  fresh(:third, [:directory_indexes]).enable(:inline_data)
  Card.unreadable_block = each(0, 1)
  expect hytte.mount(:first) fails :refused
  expect hytte.mount(:third).features() == [:directory_indexes, :inline_data]
}

test "a card with one header unreadable and the other decayed isn't taken for a blank one" {
  _ = fresh(:first, [:directory_indexes])
  unreadable = each(0, 1)
  Card.unreadable_block = unreadable
  Card.flip_a_bit(1 - unreadable)
  for generation in Generation.all { expect hytte.mount(generation) fails :card_failed }
}

fn all_answers(generation: Generation, read_only: Bool) -> List<Text> {
  var answers: List<Text> = ["{hytte.access(generation)}"]
  volume = hytte.mount(generation, read_only) catch :refused { return answers }
  answers.push("{volume.features()}")
  answers.push("{volume.split_files()}" catch :unknown_feature { "too old" })
  for question in Question.all {
    for path in ["", "jul", "jul/note", "jul/no"] {
      answers.push(answer_to(question, volume, path))
    }
  }

  answers
}

fn expect_every_change_to_fail(laptop: Volume) {
  expect laptop.write("jul/note", "x") fails :card_failed
  expect laptop.write_at("jul/note", 1, "x") fails :card_failed
  expect laptop.resize("jul/note", 1) fails :card_failed
  expect laptop.set_field("jul/note", 0x4000, "x") fails :card_failed
  expect laptop.copy_file("jul/note", "kopi") fails :card_failed
  expect laptop.rename("jul/note", "brev") fails :card_failed
  expect laptop.remove("jul/note") fails :card_failed
  expect laptop.make_directory("best") fails :card_failed
  expect laptop.join("jul/note") fails :card_failed
  expect laptop.enable(:wide_sizes) fails :card_failed
  expect laptop.downgrade(:first) fails :card_failed
  expect hytte.format(:third) fails :card_failed
}

// A power cut has left one header a change behind, and the album is due for an index.
test "whatever the two headers say, every call goes by the one that can be read" {
  frame = fresh(:first, [:directory_indexes])
  make_album(frame, "jul", 15)
  laptop = hytte.mount(:third)
  earlier = blocks.read(0, 1)
  frame.write("jul/note", "god jul")
  future.set_flags(Flags {
    optional: 1,
    needed_to_write: each(0, 1, 2),
    needed_to_read: each(0, 1, 2),
  })

  blocks.write(each(0, 1), earlier)

  (unreadable, generation) = (each(0, 1), each(Generation.all))
  var alone = Card.clone()
  alone.blocks[unreadable] = blocks.zeros(1)
  expected = with Card = edit alone { all_answers(generation, read_only: true) }

  Card.unreadable_block = unreadable
  Card.reset_counts()
  expect all_answers(generation, read_only: false) == expected
  expect_every_change_to_fail(laptop)
  expect Card.blocks_written == 0
}
