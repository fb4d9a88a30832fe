// Rewriting a volume so that an older generation can write to it.

import ../device { Card, block_size }
import ../failure { Error }
import ../layout/features { Feature, Generation, can_preserve, keeps_unknown_flags }
import ../layout/fields { part_tag }
import ../layout/records { Record, keeps_other_unknown_fields, keeps_unknown_fields, max_name_size }
import ../storage/transactions { Transaction, keeps_its_header }
import ../storage/trees
import ../storage/views { View }
import ./directories { Directory }
import ./files
import ./parts { Origin }
import ./paths
import ./trails { Trail }
import ./walks { Visit, Walk }

// A file that was too large, and the paths of the files that now hold its bytes, in order.
pub data Split { path: Text, parts: List<Text> }

// Touches only the directories that hold something in the target's way. Indexes aren't in its way.
pub fn downgrade(edit tx: Transaction, target: Generation) -> List<Split> {
  proved require not tx.is_root_out
  claim if succeeds { not tx.is_root_out }
  claim if succeeds { can_preserve(target, tx.flags) }
  claim if succeeds and can_preserve(old tx.view.generation, old tx.flags) {
    keeps_unknown_flags(old tx.view.generation, old tx.flags, tx.flags)
  }

  claim before rewrite_directory(_, _, visit, _, _) { is_last_listing(visit) }

  var splits = List<Split>()
  if tx.flags.access_for(target) is :read_write { return splits }

  // The walk reads the volume as it was, which stays intact until the commit.
  var walk = Walk.new(tx.root)
  var next = next_in_the_way(edit walk, edit tx.view, target)
  if next is not none {
    var trail = Trail.open(edit tx, [])
    while next is some(visit) {
      invariant trail.starts_at(tx.root) and if next is some(due) { is_last_listing(due) }

      trail.move_to(edit tx, paths.parse(visit.path).map(name => copy name))
      splits.append(rewrite_directory(edit tx, edit trail.directory, visit, target, splits.size))
      next = next_in_the_way(edit walk, edit tx.view, target)
    }

    trail.save(edit tx)
  }

  tx.downgrade_flags(target)
  splits
}

fn next_in_the_way(edit walk: Walk, edit view: View, target: Generation) -> Visit? {
  claim if succeeds and result is some(visit) { is_last_listing(visit) }

  loop {
    visit = try walk.next(edit view)
    if visit.children.any(child => obstacle(view, child, target) is not none) { return visit }
  }
}

spec fn is_last_listing(visit: Visit) -> Bool {
  last directories.children_of(_, visit.directory) returned listed and listed == visit.children
}

fn obstacle(view: View, record: Record, target: Generation) -> Feature? {
  feature = try files.feature_used(view, record)
  if target.knows(feature) { none } else { feature }
}

fn rewrite_directory(
  edit tx: Transaction,
  edit opened: Directory,
  visit: Visit,
  target: Generation,
  earlier_splits: Size,
) -> List<Split> {
  claim before Card.write(_, _) { keeps_its_header() }
  claim before Directory.replace_all(_, _, listed, all) {
    listed == visit.directory
      and every child in visit.children { is_carried_into(all, child, old tx.view.generation) }
  }

  Visit { path, directory, children } = visit
  var rewritten = List<Record>(), splits = List<Split>(), room_needed = 0
  var taken = Set.of(children.map(child => copy child.name))
  for done, child in children {
    invariant every earlier in children[..done] {
      is_carried_into(rewritten, earlier, old tx.view.generation)
    }

    match obstacle(tx.view, child, target) {
      none | some(:directory_indexes) => rewritten.push(child)
      some(:inline_data) => {
        var record = child
        files.move_out_of_line(edit tx, edit record)
        rewritten.push(record)
      }
      some(:wide_sizes) => {
        // A file that's all holes can have more parts than would fit in memory, let alone the card.
        room_needed += least_room_for_parts(tx.view, child)
        tx.ensure_room(room_needed / block_size)

        origin = Origin.for_file(tx.view, child, earlier_splits + splits.size)
        pieces = files.split(edit tx, child)
        names = part_names(child.name, pieces.size, taken)
        taken.extend(names)
        for at, name in names {
          rewritten.push(parts.with_note(Record { ..pieces[at], name }, origin, at))
        }

        splits.push(Split {
          path: "{path}/{child.name}",
          parts: names.map(name => "{path}/{name}"),
        })
      }
    }
  }

  opened.replace_all(edit tx, directory, rewritten)
  splits
}

// A directory's record isn't touched. A file keeps its unknown fields, and unless it's wide, its
// name and any note too.
spec fn is_carried_into(all: [Record], child: Record, generation: Generation) -> Bool {
  any record in all {
    record == child
      or (child.kind is :file
        and if child.size == 0xffff_ffff {
          keeps_other_unknown_fields(generation, part_tag, child, record)
        } else {
          keeps_unknown_fields(generation, child, record) and record.name == child.name
        })
  }
}

// In bytes. A part's record is longer than the file's name, even if that has to be shortened.
fn least_room_for_parts(view: View, file: Record) -> Int {
  size = files.size_of(view, file) else fail Error.too_large
  size.ceil_div(trees.part_size) * max(records.min_length, file.name.size)
}

// "film.001", "film.002" and so on. If one of those is taken, "film~2.001" and so on.
fn part_names(name: Str, count: Size, taken: Set<Text>) -> List<Text> {
  claim result.size == count

  digits = max(3, "{count}".size)
  var attempt = 1
  loop {
    mark = if attempt == 1 { "" } else { "~{attempt}" }
    stem = name.first_bytes(max_name_size - mark.size - 1 - digits)
    names = List.filled_by(count, at => "{stem}{mark}.{(at + 1).zero_pad(digits)}")
    if not names.any(candidate => taken.has(candidate)) { return names }
    attempt += 1
  }
}
