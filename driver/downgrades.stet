// Rewriting a volume so that an older generation can write to it.

import ../failure { Error }
import ../layout/features { Feature, Generation, can_preserve }
import ../layout/records { Record, max_name_size }
import ../storage/transactions { Transaction }
import ../storage/views { View }
import ./directories
import ./files
import ./paths

// A file that was too large, and the paths of the files that now hold its bytes, in order.
pub data Split { path: Text, parts: List<Text> }

// Touches only the directories that hold something in the target's way. Indexes aren't in its way.
pub fn downgrade(edit tx: Transaction, target: Generation) -> List<Split> {
  proved require not tx.is_root_out
  claim if succeeds { not tx.is_root_out }
  claim if succeeds { can_preserve(target, tx.flags) }

  var splits = List<Split>()
  if tx.flags.access_for(target) is :read_write { return splits }

  // The walk reads the volume as it was, which stays intact until the commit.
  var pending: List<(Text, Record)> = [("", tx.root)], visited = Set<u32>()
  while pending.pop() is some((path, record)) {
    if visited.has(record.tree.root.block) { fail Error.damaged("a directory is in two places") }
    visited.add(record.tree.root.block)

    children = directories.children_of(edit tx.view, record)
    for child in children {
      if child.kind is :directory and child.size > 0 {
        pending.push(("{path}/{child.name}", child))
      }
    }

    if children.any(child => obstacle(tx.view, child, target) is not none) {
      splits.append(rewrite_directory(edit tx, path, children, target))
    }
  }

  tx.flags = tx.flags.downgraded_to(target)
  splits
}

fn obstacle(view: View, record: Record, target: Generation) -> Feature? {
  feature = try files.feature_used(view, record)
  if target.knows(feature) { none } else { feature }
}

fn rewrite_directory(
  edit tx: Transaction,
  path: Str,
  children: [Record],
  target: Generation,
) -> List<Split> {
  proved require not tx.is_root_out
  claim if succeeds { not tx.is_root_out }

  var rewritten = List<Record>(), splits = List<Split>()
  var taken = Set.of(children.map(child => copy child.name))
  for child in children {
    match obstacle(tx.view, child, target) {
      none | some(:directory_indexes) => rewritten.push(child)
      some(:inline_data) => {
        var record = child
        files.move_out_of_line(edit tx, edit record)
        rewritten.push(record)
      }
      some(:wide_sizes) => {
        parts = files.split(edit tx, child)
        names = part_names(child.name, parts.size, taken)
        taken.extend(names)
        for at, name in names { rewritten.push(Record { ..parts[at], name }) }
        splits.push(Split {
          path: "{path}/{child.name}",
          parts: names.map(name => "{path}/{name}"),
        })
      }
    }
  }

  paths.replace_records(edit tx, paths.parse(path), rewritten)
  splits
}

// "film.001", "film.002" and so on. If one of those is taken, "film~2.001" and so on.
fn part_names(name: Str, count: Size, taken: Set<Text>) -> List<Text> {
  digits = max(3, "{count}".size)
  var attempt = 1
  loop {
    mark = if attempt == 1 { "" } else { "~{attempt}" }
    stem = name.first_bytes(max_name_size - mark.size - 1 - digits)
    names = List.filled_by(count, at => "{stem}{mark}.{(at + 1).zero_pad(digits)}")
    if not names.any(candidate => taken.has(candidate)) { return names }
    attempt += 1
  }
}
