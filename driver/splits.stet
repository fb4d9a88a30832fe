// Splitting the files that are too large for an older generation into parts.

import ../device { block_size }
import ../failure { Error }
import ../layout/fields { part_tag }
import ../layout/records { Record, keeps_other_unknown_fields, max_name_size }
import ../storage/transactions { Transaction }
import ../storage/trees
import ../storage/views { View }
import ./files
import ./parts { Origin }

// A file that was too large, and the paths of the files that now hold its bytes, in order.
pub data Split { path: Text, parts: List<Text> }

// Splits the wide files of one directory.
pub type Splitter {
  path: Text,
  earlier_splits: Size,  // How many files the downgrade has split in other directories.
  taken: Set<Text>,
  room_needed: Int = 0,  // At least this many bytes of the directory will be parts' records.
  splits: List<Split> = [],
}

pub fn Splitter.new(take path: Text, children: [Record], earlier_splits: Size) -> Splitter {
  Splitter { path, earlier_splits, taken: Set.of(children.map(child => copy child.name)) }
}

// Returns the records that take the file's place, each with a free name and its note.
pub fn Splitter.split(edit self, edit tx: Transaction, file: Record) -> List<Record> {
  claim if succeeds and file.size > 0 {
    result.size > 0
      and keeps_other_unknown_fields(old tx.view.generation, part_tag, file, result[0])
  }

  // A file that's all holes can have more parts than would fit in memory, let alone the card.
  @room_needed += least_room_for_parts(tx.view, file)
  tx.ensure_room(@room_needed / block_size)

  origin = Origin.for_file(tx.view, file, @earlier_splits + @splits.size)
  pieces = files.split(edit tx, file)
  names = part_names(file.name, pieces.size, @taken)
  @taken.extend(names)
  @splits.push(Split { path: "{@path}/{file.name}", parts: names.map(name => "{@path}/{name}") })

  var all = List<Record>()
  for at, name in names {
    all.push(parts.with_note(Record { ..pieces[at], name }, origin, at))
  }

  all
}

pub fn Splitter.into_splits(take self) -> List<Split> { take @splits }

// In bytes. A part's record is longer than the file's name, even if that has to be shortened.
fn least_room_for_parts(view: View, file: Record) -> Int {
  size = files.size_of(view, file) else fail Error.too_large
  size.ceil_div(trees.part_size) * max(records.min_length, file.name.size)
}

// "film.001", "film.002" and so on. If one of those is taken, "film~2.001" and so on.
fn part_names(name: Str, count: Size, taken: Set<Text>) -> List<Text> {
  claim result.size == count

  digits = max(3, "{count}".size)
  var attempt = 1
  loop {
    mark = if attempt == 1 { "" } else { "~{attempt}" }
    stem = name.first_bytes(max_name_size - mark.size - 1 - digits)
    names = List.filled_by(count, at => "{stem}{mark}.{(at + 1).zero_pad(digits)}")
    if not names.any(candidate => taken.has(candidate)) { return names }
    attempt += 1
  }
}
