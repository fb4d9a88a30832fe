// Finding the files that downgrades have split, and joining them again.

import ../failure { Error }
import ../layout/fields { part_tag }
import ../layout/records { Record }
import ../storage/transactions { Transaction }
import ../storage/trees
import ../storage/views { View }
import ./directories
import ./files
import ./parts { Origin, Part }
import ./paths
import ./walks { Visit, Walk }

// The first thing that keeps a file's parts from being joined, if anything does.
pub type Readiness = ready | part_missing | part_changed | field_would_be_lost | name_taken

// What one directory holds of a split file. `path` is where a join would put the file, and `parts`
// has the paths of the parts that are there, in order, out of the `part_count` that it was split
// into.
pub data SplitFile { path: Text, parts: List<Text>, part_count: Size, readiness: Readiness }

pub fn survey(edit view: View) -> List<SplitFile> {
  var found = List<SplitFile>(), walk = Walk.new(view.header.root)
  while walk.next(edit view) is some(Visit { path, children, .. }) {
    names = Set.of(children.map(child => copy child.name))
    for origin, present in parts_among(children).group_by(part => part.note.origin) {
      found.push(SplitFile {
        path: "{path}/{origin.name}",
        parts: present.map(part => "{path}/{part.record.name}"),
        part_count: origin.part_count(),
        readiness: readiness_of(origin, present, names.has(origin.name)),
      })
    }
  }

  found.sort_by(file => file.parts[0][..])
  found
}

// Replaces the part at this path, and the others beside it, with their file. Returns its path.
pub fn join(edit tx: Transaction, names: [Str]) -> Text {
  proved require not tx.is_root_out
  claim if succeeds { not tx.is_root_out }

  name = names.last() else fail Error.not_a_part
  parent = names[..names.size - 1]
  directory = paths.find(edit tx.view, parent).record else fail Error.missing
  children = directories.children_of(edit tx.view, directory)
  given = children.first_where(child => child.name == name) else fail Error.missing
  origin = Part.of(given)?.note.origin else fail Error.not_a_part

  whole = whole_file(edit tx, origin, ready_parts(origin, children))
  paths.replace_records(edit tx, parent, directory, with_parts_replaced(children, origin, whole))
  "{parent.map(step => "/{step}").join("")}/{origin.name}"
}

// Returns all of the file's parts in order, or fails with what keeps them from being joined.
fn ready_parts(origin: Origin, children: [Record]) -> List<Part> {
  present = parts_among(children).filter(part => part.note.origin == origin)
  match readiness_of(origin, present, children.any(child => child.name == origin.name)) {
    :ready => present
    :part_missing => fail Error.part_missing
    :part_changed => fail Error.part_changed
    :field_would_be_lost => fail Error.field_would_be_lost
    :name_taken => fail Error.exists
  }
}

// The note goes first, which always leaves room for the wide size.
fn whole_file(edit tx: Transaction, origin: Origin, all: [Part]) -> Record {
  var file = Record { ..all[0].record, name: origin.name }
  file.fields.remove(part_tag)
  files.set_size(tx.view, edit file, origin.size)
  file.tree = trees.join(edit tx, all.map(part => part.record.tree))
  file.mark_changed()
  file
}

// The file takes its first part's place. Its record is shorter, so the directory can't grow.
fn with_parts_replaced(children: [Record], origin: Origin, whole: Record) -> List<Record> {
  var all = List<Record>()
  for child in children {
    match Part.of(child) {
      some(part) if part.note.origin == origin => if part.note.position == 0 { all.push(whole) }
      else => all.push(child)
    }
  }

  all
}

// Each file's parts come in that file's order.
fn parts_among(children: [Record]) -> List<Part> {
  var found = children.filter_map(child => Part.of(child))
  found.sort_by_int(part => part.note.position)
  found
}

// `present` has the file's parts in one directory, and `is_name_in_use` says whether anything
// there, even one of those, has the file's name.
fn readiness_of(origin: Origin, present: [Part], is_name_in_use: Bool) -> Readiness {
  positions = present.map(part => Int(part.note.position))
  if present.size != origin.part_count() or positions != List.filled_by(present.size, at => at) {
    return :part_missing
  }

  if present.any(part => part.has_changed()) { return :part_changed }
  if present[1..].any(part => part.record.fields.all.any(field => field.tag != part_tag)) {
    return :field_would_be_lost
  }

  if is_name_in_use and present.all(part => part.record.name != origin.name) { return :name_taken }
  :ready
}
