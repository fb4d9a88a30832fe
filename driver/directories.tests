import ../device { Card, MemoryCard }
import ../layout/features { Flags }
import ../storage/headers

with Card = MemoryCard.new(200)

type Key = Int where 0 <= it < 12
type Weight = Int where 0 <= it <= 3
type Step = put(Key, Weight) | remove(Key)

// Two of the heaviest fill a block, so a few steps are enough to move records about.
fn sample(key: Key, weight: Weight) -> Record {
  var record = Record { kind: :file, name: "photo {key}" }
  _ = record.fields.set(0x4000, List.filled(weight * 500, u8(key)))
  record
}

test "a directory agrees with a plain map, and takes no space once it's empty" (steps: List<Step>) {
  headers.format(Flags {})
  var tx = Transaction.begin(:first), model = Map<Int, Record>()
  var directory = Directory.open(tx.view, tx.root)
  if each(true, false) { directory.gather_hints(edit tx.view) }

  fill = List.filled_by(12, key => Step.put(key, 2))
  drain = List.filled_by(12, key => Step.remove(key))
  for step in fill + steps + drain {
    match step {
      :put(key, weight) => {
        model[key] = sample(key, weight)
        match directory.find(edit tx.view, "photo {key}") {
          some(slot) => directory.replace(edit tx, slot, sample(key, weight))
          none => directory.add(edit tx, sample(key, weight))
        }
      }
      :remove(key) => {
        _ = model.swap_remove(key)
        if directory.find(edit tx.view, "photo {key}") is some(slot) {
          directory.remove(edit tx, slot)
          expect directory.find(edit tx.view, "photo {key}") is none
        }
      }
    }

    listed = directory.records(edit tx.view)
    expect listed.sorted_by(record => record.name)
      == model.values().sorted_by(record => record.name)
  }

  expect directory.close(edit tx) == Record { kind: :directory, name: "", revision: 1 }
  tx.commit()
  expect View.open(:first).header.used_blocks == 0
}
