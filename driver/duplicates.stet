// Copying a file, with its holes and its fields.

import ../device { Card }
import ../failure { Error }
import ../layout/fields { part_tag }
import ../layout/records { Record }
import ../storage/transactions { Transaction, keeps_its_header }
import ../storage/trees
import ./directories { Directory }
import ./files
import ./paths
import ./trails { Trail }

pub fn copy_file(edit tx: Transaction, source: [Str], target: [Str]) {
  proved require not tx.is_root_out
  claim if succeeds { not tx.is_root_out }
  claim before Card.write(_, _) { keeps_its_header() }
  claim before duplicate(_, original) {
    last paths.find(_, source) returned found
      and (found.record, original.kind) == (some(original), :file)
      and last Directory.find(_, _, name) returned none
      and name == target.last()
  }

  claim before Trail.save(trail, _) {
    last duplicate returned file
      and last Directory.add(directory, _, added) returned _
      and added == Record { ..file, name: added.name }
      and added.name == target.last()
      and identical(trail.directory, directory)
  }

  lookup = paths.find(edit tx.view, source)
  original = lookup.record else fail Error.missing
  if original.kind is not :file { fail Error.not_a_file }
  if lookup.due_index is some(due) { tx.due_indexes.push(due) }

  // Nothing is copied until the new name is known to be free.
  vacancy = paths.reserve(edit tx, target)
  vacancy.fill(edit tx, duplicate(edit tx, original))
}

// The copy shares no block with the original. It has the same revision, so that a later driver's
// field that was made for some revision, as an index is, stays as current or as stale as it was.
fn duplicate(edit tx: Transaction, original: Record) -> Record {
  claim never uses Transaction.free_block
  claim if succeeds {
    (result.kind, result.size, result.revision) == (original.kind, original.size, original.revision)
  }

  claim if succeeds { result.fields.get(part_tag) is none }
  claim if succeeds {
    every field in original.fields.all {
      field.tag == part_tag or any twin in result.fields.all { twin.is_copy_of(field) }
    }
  }

  var file = original

  // With the note, a join would find two parts for one position, or use up the copy.
  file.fields.remove(part_tag)
  file.fields.replace_trees(tree => trees.duplicate(edit tx, tree))
  files.duplicate_contents(edit tx, edit file)
  file
}
