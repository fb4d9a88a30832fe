// Copying a file, with its holes and its fields.

import ../device { Card }
import ../failure { Error }
import ../layout/fields { part_tag }
import ../layout/records { Record }
import ../storage/transactions { Transaction, keeps_its_header }
import ../storage/trees
import ./files
import ./paths

pub fn copy_file(edit tx: Transaction, source: [Str], target: [Str]) {
  proved require not tx.is_root_out
  claim if succeeds { not tx.is_root_out }
  claim before Card.write(_, _) { keeps_its_header() }

  lookup = paths.find(edit tx.view, source)
  original = lookup.record else fail Error.missing
  if original.kind is not :file { fail Error.not_a_file }

  (parent, name) = paths.split_last(target)
  var trail = paths.open_to_add(edit tx, parent, name)
  trail.directory.add(edit tx, duplicate(edit tx, original, name))
  trail.save(edit tx)

  // This has to come last, since every block that's added after it is held in memory.
  if lookup.unindexed_depth is some(depth) { paths.reindex(edit tx, source[..=depth]) }
}

// The copy shares no block with the original. It has the same revision, so that a later driver's
// field that was made for some revision, as an index is, stays as current or as stale as it was.
fn duplicate(edit tx: Transaction, original: Record, name: Str) -> Record {
  var file = Record { ..original, name }

  // With the note, a join would find two parts for one position, or use up the copy.
  file.fields.remove(part_tag)
  file.fields.replace_trees(tree => trees.duplicate(edit tx, tree))
  files.duplicate_contents(edit tx, edit file)
  file
}
