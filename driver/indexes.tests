import ../device { Card, MemoryCard }
import ../layout/features { Flags }
import ../storage/headers

with Card = MemoryCard.new(100)

fn begin() -> Transaction {
  headers.format(Flags {})
  var tx = Transaction.begin(:second)
  tx.hold_every_block()
  tx
}

// These hashes collide, and their cells run off the table's end and round to its start.
type NearTheEnd = u32 where 509 <= it <= 514
type Step = add(NearTheEnd) | remove(u8)

test "every lead is found, however its neighbors come and go" (steps: List<Step>) {
  set_time_limit(120s)
  var tx = begin(), index = build(edit tx, []), model = List<Lead>()
  for number, step in steps {
    match step {
      :add(hash) => if not index.is_crowded() {
        lead = Lead { hash, block: number % 3 }
        index.add(edit tx, lead)
        model.push(lead)
      }
      :remove(choice) => if not model.is_empty() {
        index.remove(edit tx, model.remove(choice % model.size))
      }
    }

    for lead in model {
      cluster = index.cluster(edit tx.view, index.home_of(lead.hash))
      expect cluster.count(other => other == lead) == model.count(other => other == lead)
      expect cluster.all(other => model.has(other))
    }
  }
}

test "a table of several blocks leads to each name, and to no others" {
  var tx = begin()
  index = build(edit tx, List.filled_by(1000, n => Lead.to("IMG_{n}", n / 10)))
  for n in 0..1000 { expect index.blocks_for(edit tx.view, "IMG_{n}") == [n / 10] }
  expect index.blocks_for(edit tx.view, "IMG_1000") == []
}

test "a field for any other revision, or of any other size, is stale" {
  var tx = begin(), directory = Record { kind: :directory, name: "jul", revision: 7 }
  index = build(edit tx, [])
  for field in [index.field_for(6), index.field_for(8), index.field_for(7) + [0]] {
    expect directory.fields.set(index_tag, field) and status_of(directory) is :stale(_)
  }

  expect directory.fields.set(index_tag, index.field_for(7)) and status_of(directory) is :current(_)
}

test "an index is stale if it counts more names than its directory could hold" {
  var tx = begin(), directory = Record { kind: :directory, name: "jul", size: 2 }
  count = each(314, 315)  // A block holds 157 of the shortest records.
  index = build(edit tx, List.filled_by(count, n => Lead.to("{n}", n % 2)))
  expect directory.fields.set(index_tag, index.field_for(0))
  expect (status_of(directory) is :stale(_)) == (count == 315)
}
