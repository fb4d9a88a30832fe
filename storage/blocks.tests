import ../device { MemoryCard }

with Card = MemoryCard.new(4)

test "a block reads as zeros until it's written" {
  sevens = List.filled(2 * block_size, u8(7))
  write(1, sevens)
  expect read(0, 4) == zeros(1) + sevens + zeros(1)
}

test "a card has no blocks past its end, and no parts of blocks" {
  expect read(3, 2) fails :card_failed
  expect write(4, zeros(1)) fails :card_failed
  expect write(0, [1, 2, 3]) fails :card_failed
}

test "the card's refusals are reported" {
  Card.write.answer_next(:write_protected)
  expect write(0, zeros(1)) fails :write_protected
  Card.flush.answer_next(each(:failed, :canceled))
  expect flush() fails :card_failed
}
