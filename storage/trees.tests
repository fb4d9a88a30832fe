import ../device { Card, MemoryCard }
import ../layout/features { Flags }
import ./headers

with Card = MemoryCard.new(4000)

fn begin() -> Transaction {
  headers.format(Flags {})
  Transaction.begin(:first)
}

fn bytes_at(edit view: View, tree: Tree, offset: Size, size: Size) -> List<u8> {
  var bytes = List.filled(size, u8(0xee))
  read(edit view, tree, offset, edit bytes)
  bytes
}

// A position at or beside the edge of one of five blocks.
data Spot { block: Block, nudge: Nudge }
type Block = Int where 0 <= it <= 5
type Nudge = Int where -1 <= it <= 1
type Step = write(Spot, Spot) | truncate(Spot) | commit

fn Spot.offset(self) -> Size { max(0, @block * block_size + @nudge) }

test "a tree agrees with a plain list, where each height runs out" (
  steps: List<Step>,
  edge: Height,
) {
  window = 6 * block_size
  base = (reach(edge) - 3 * block_size).clamp(0, max_size - window)
  var tx = begin(), tree = Tree {}, model = List.filled(window, u8(0))
  for number, step in steps {
    match step {
      :write(a, b) => {
        from = min(a.offset(), b.offset())
        to = max(a.offset(), b.offset())
        for at in from..to by 1000 {
          model[at..min(at + 1000, to)].fill(u8.wrap(number + at / 999 + 1))
        }

        write(edit tx, edit tree, base + from, model[from..to])
      }
      :truncate(spot) => {
        model[spot.offset()..].fill(0)
        truncate(edit tx, edit tree, base + spot.offset())
      }
      :commit => {
        tx.commit()
        tx = Transaction.begin(:first)
      }
    }

    expect bytes_at(edit tx.view, tree, base, window) == model
    expect bytes_at(edit tx.view, tree, base + 1, window - 2) == model[1..window - 1]
  }

  free(edit tx, tree)
  tx.commit()
  expect View.open(:first).header.used_blocks == 0
}

test "a tree that's cut back takes no more blocks than it needs" {
  kept = each(0, 1, 2, 512, 513)
  var tx = begin(), tree = Tree {}
  write(edit tx, edit tree, 0, blocks.zeros(520))
  truncate(edit tx, edit tree, kept * block_size)
  tx.commit()
  expect View.open(:first).header.used_blocks == blocks_needed(kept)
}

test "a tree that's split and joined is as it was, and takes the same room" (chosen: u8) {
  offsets = [0, 4096, 1 << 21, 1 << 30, (1 << 39) - 1, 1 << 39, (1 << 39) + (1 << 30), max_size - 1]
  var tx = begin(), tree = Tree {}
  for at, offset in offsets {
    if ((chosen >> at) & 1) == 1 { write(edit tx, edit tree, offset, [u8(at + 1)]) }
  }

  before = offsets.map(offset => bytes_at(edit tx.view, tree, offset, 1))
  tx.commit()
  tx = Transaction.begin(:first)
  used = tx.view.header.used_blocks
  pieces = split(edit tx, tree, max_size)
  joined = join(edit tx, pieces.map(piece => piece.tree))
  expect offsets.map(offset => bytes_at(edit tx.view, joined, offset, 1)) == before
  tx.commit()
  expect View.open(:first).header.used_blocks == used
}

test "a duplicate takes as much room as its tree, and outlives it" (chosen: u8) {
  offsets = [0, 4096, 3 * 4096, 1 << 21, 1 << 30, (1 << 39) - 1, 1 << 39, max_size - 1]
  var tx = begin(), tree = Tree {}
  for at, offset in offsets {
    if ((chosen >> at) & 1) == 1 { write(edit tx, edit tree, offset, [u8(at + 1)]) }
  }

  before = offsets.map(offset => bytes_at(edit tx.view, tree, offset, 1))
  tx.commit()
  tx = Transaction.begin(:first)
  used = tx.view.header.used_blocks
  twin = duplicate(edit tx, tree)
  free(edit tx, tree)
  tx.commit()

  var view = View.open(:first)
  expect offsets.map(offset => bytes_at(edit view, twin, offset, 1)) == before
  expect view.header.used_blocks == used
}

test "a long tree's data isn't held in memory as it's duplicated" {
  var tx = begin(), tree = Tree {}
  write(edit tx, edit tree, 0, blocks.zeros(1500))
  tx.commit()
  tx = Transaction.begin(:first)
  earlier = Card.write.calls.size
  _ = duplicate(edit tx, tree)
  expect Card.write.calls[earlier..].map(call => call.args.data.size / block_size)
    == [512, 512, 476]
}

test blocks_needed {
  0   => 0
  1   => 1
  512 => 513
  513 => 516
}
