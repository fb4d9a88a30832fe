// Finding the files that downgrades have split.

import ../layout/fields { part_tag }
import ../layout/records { Record }
import ../storage/views { View }
import ./parts { Origin, Part }
import ./walks { Visit, Walk }

// The first thing that keeps a file's parts from being joined, if anything does.
pub type Readiness = ready | part_missing | part_changed | field_would_be_lost | name_taken

// What one directory holds of a split file. `path` is where a join would put the file, and `parts`
// has the paths of the parts that are there, in order, out of the `part_count` that it was split
// into.
pub data SplitFile { path: Text, parts: List<Text>, part_count: Size, readiness: Readiness }

pub fn survey(edit view: View) -> List<SplitFile> {
  var found = List<SplitFile>(), walk = Walk.new(view.header.root)
  while walk.next(edit view) is some(Visit { path, children, .. }) {
    names = Set.of(children.map(child => copy child.name))
    for origin, present in parts_among(children).group_by(part => part.note.origin) {
      found.push(SplitFile {
        path: "{path}/{origin.name}",
        parts: present.map(part => "{path}/{part.record.name}"),
        part_count: origin.part_count(),
        readiness: readiness_of(origin, present, names.has(origin.name)),
      })
    }
  }

  found.sort_by(file => file.parts[0][..])
  found
}

// Each file's parts come in that file's order.
fn parts_among(children: [Record]) -> List<Part> {
  var found = children.filter_map(child => Part.of(child))
  found.sort_by_int(part => part.note.position)
  found
}

// `present` has the file's parts in one directory, and `is_name_in_use` says whether anything
// there, even one of those, has the file's name.
fn readiness_of(origin: Origin, present: [Part], is_name_in_use: Bool) -> Readiness {
  positions = present.map(part => Int(part.note.position))
  if present.size != origin.part_count() or positions != List.filled_by(present.size, at => at) {
    return :part_missing
  }

  if present.any(part => part.has_changed()) { return :part_changed }
  if present[1..].any(part => part.record.fields.all.any(field => field.tag != part_tag)) {
    return :field_would_be_lost
  }

  if is_name_in_use and present.all(part => part.record.name != origin.name) { return :name_taken }
  :ready
}
