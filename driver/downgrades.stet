// Rewriting a volume so that an older generation can write to it.

import ../device { Card }
import ../layout/features { Feature, Generation, can_preserve, keeps_unknown_flags }
import ../layout/fields { part_tag }
import ../layout/records { Record, keeps_other_unknown_fields, keeps_unknown_fields }
import ../storage/transactions { Transaction, keeps_its_header }
import ../storage/views { View }
import ./directories { Directory }
import ./files
import ./splits { Split, Splitter }
import ./trails { Trail }
import ./walks { Visit, Walk }

// Touches only the directories that hold something in the target's way. Indexes aren't in its way.
pub fn downgrade(edit tx: Transaction, target: Generation) -> List<Split> {
  proved require not tx.is_root_out
  claim if succeeds { not tx.is_root_out }
  claim if succeeds { can_preserve(target, tx.flags) }
  claim if succeeds and can_preserve(old tx.view.generation, old tx.flags) {
    keeps_unknown_flags(old tx.view.generation, old tx.flags, tx.flags)
  }

  claim before rewrite_directory(_, _, visit, _, _) {
    last directories.children_of(_, visit.directory) returned listed and listed == visit.children
  }

  var all = List<Split>()
  if tx.flags.access_for(target) is :read_write { return all }

  // The walk reads the volume as it was, which stays intact until the commit. The trail isn't
  // opened until it's needed, since saving it changes the root.
  var walk = Walk.new(tx.root), opened: Trail? = none
  while walk.next(edit tx.view) is some(visit) {
    invariant if opened is some(trail) { trail.starts_at(tx.root) } else { not tx.is_root_out }

    if visit.children.all(child => obstacle(tx.view, child, target) is none) { continue }

    var trail = opened.take() else Trail.open(edit tx, [])
    trail.move_to(edit tx, walk.names)
    var splitter = Splitter.new(walk.path, visit.children, earlier_splits: all.size)
    rewrite_directory(edit tx, edit trail.directory, visit, target, edit splitter)
    all.append(splitter.into_splits())
    opened = trail
  }

  if opened.take() is some(trail) { trail.save(edit tx) }
  tx.downgrade_flags(target)
  all
}

fn obstacle(view: View, record: Record, target: Generation) -> Feature? {
  feature = try files.feature_used(view, record)
  if target.knows(feature) { none } else { feature }
}

fn rewrite_directory(
  edit tx: Transaction,
  edit opened: Directory,
  visit: Visit,
  target: Generation,
  edit splitter: Splitter,
) {
  claim before Card.write(_, _) { keeps_its_header() }
  claim before Directory.replace_all(_, _, listed, all) {
    listed == visit.directory
      and every child in visit.children { survives_downgrade(all, child, old tx.view.generation) }
  }

  Visit { directory, children } = visit
  var rewritten = List<Record>()
  for child in children {
    match obstacle(tx.view, child, target) {
      none | some(:directory_indexes) => rewritten.push(child)
      some(:inline_data) => {
        var record = child
        files.move_out_of_line(edit tx, edit record)
        rewritten.push(record)
      }
      some(:wide_sizes) => rewritten.append(splitter.split(edit tx, child))
    }
  }

  opened.replace_all(edit tx, directory, rewritten)
}

// A directory's record isn't touched. A file keeps its unknown fields, and unless it's wide, its
// name and any note too.
spec fn survives_downgrade(all: [Record], child: Record, generation: Generation) -> Bool {
  any record in all {
    record == child
      or (child.kind is :file
        and if child.size == 0xffff_ffff {
          keeps_other_unknown_fields(generation, part_tag, child, record)
        } else {
          keeps_unknown_fields(generation, child, record) and record.name == child.name
        })
  }
}
