// Finding the files that downgrades have split, and joining them again.

import ../device { Card }
import ../failure { Error }
import ../layout/features { Generation }
import ../layout/fields { part_tag }
import ../layout/records { Record, keeps_other_unknown_fields }
import ../storage/transactions { Transaction, keeps_its_header }
import ../storage/trees
import ../storage/views { View }
import ./directories { Directory }
import ./files
import ./parts { Origin, Part }
import ./paths
import ./trails { Trail }
import ./walks { Visit, Walk }

// The first thing that keeps a file's parts from being joined, if anything does.
pub type Readiness = ready | part_missing | part_changed | field_would_be_lost | name_taken

// What one directory holds of a split file. `path` is where a join would put the file, and `parts`
// has the paths of the parts that are there, in order, out of the `part_count` that it was split
// into.
pub data SplitFile { path: Text, parts: List<Text>, part_count: Size, readiness: Readiness }

pub fn survey(edit view: View) -> List<SplitFile> {
  var found = List<SplitFile>(), walk = Walk.new(view.header.root)
  while walk.next(edit view) is some(Visit { children, .. }) {
    path = walk.path
    names = Set.of(children.map(child => copy child.name))
    for origin, present in parts_among(children).group_by(part => part.note.origin) {
      found.push(SplitFile {
        path: "{path}/{origin.name}",
        parts: present.map(part => "{path}/{part.record.name}"),
        part_count: origin.part_count(),
        readiness: readiness_of(origin, present, names.has(origin.name)),
      })
    }
  }

  found.sort_by(file => file.parts[0][..])
  found
}

// Replaces the part at this path, and the others beside it, with their file. Returns its path.
pub fn join(edit tx: Transaction, names: [Str]) -> Text {
  proved require not tx.is_root_out
  claim if succeeds { not tx.is_root_out }
  claim before Card.write(_, _) { keeps_its_header() }
  claim before Directory.replace_all(_, _, listed, all) {
    last directories.children_of(_, listed) returned held
      and every child in held { survives_join(all, child, old tx.view.generation) }
  }

  claim before Directory.replace_all(_, _, _, all) {
    last whole_file returned whole and all.has(whole)
  }

  claim before Trail.save(trail, _) {
    last Directory.replace_all(repacked, _, listed, _) returned _
      and identical(trail.directory, repacked)
      and repacked.record == listed
  }

  name = names.last() else fail Error.not_a_part
  parent = names[..names.size - 1]
  directory = paths.find(edit tx.view, parent).record else fail Error.missing
  children = directories.children_of(edit tx.view, directory)
  given = children.first_where(child => child.name == name) else fail Error.missing
  origin = Part.of(given)?.note.origin else fail Error.not_a_part

  whole = whole_file(edit tx, origin, ready_parts(origin, children))
  var trail = Trail.open(edit tx, parent)
  trail.directory.replace_all(edit tx, directory, with_parts_replaced(children, origin, whole))
  trail.save(edit tx)
  "{parent.map(step => "/{step}").join("")}/{origin.name}"
}

// A record is only left out if it's an unchanged part, and then none of its fields is lost.
spec fn survives_join(all: [Record], child: Record, generation: Generation) -> Bool {
  all.has(child)
    or (Part.of(child) is some(part)
      and part.is_as_split()
      and (has_only_a_note(child) or any file in all {
        keeps_other_unknown_fields(generation, part_tag, child, file)
      }))
}

spec fn has_only_a_note(record: Record) -> Bool {
  every field in record.fields.all { field.tag == 0x0004 }
}

// There's an unchanged part for each GiB of the file, in order, and only the first has fields.
spec fn makes_up_file(origin: Origin, all: [Part]) -> Bool {
  (all.size - 1) * (1 << 30) < origin.size <= all.size * (1 << 30) and every at, part in all {
    part.note.position == at and part.is_as_split() and (at == 0 or has_only_a_note(part.record))
  }
}

// Returns all of the file's parts in order, or fails with what keeps them from being joined.
fn ready_parts(origin: Origin, children: [Record]) -> List<Part> {
  claim if succeeds { makes_up_file(origin, result) }
  claim if succeeds {
    every part in result { part.note.origin == origin }
  }

  claim if succeeds {
    every child in children {
      if Part.of(child) is some(part) and part.note.origin == origin { result.has(part) }
    }
  }

  present = parts_among(children).filter(part => part.note.origin == origin)
  match readiness_of(origin, present, children.any(child => child.name == origin.name)) {
    :ready => present
    :part_missing => fail Error.part_missing
    :part_changed => fail Error.part_changed
    :field_would_be_lost => fail Error.field_would_be_lost
    :name_taken => fail Error.exists
  }
}

// The note is removed first, which always leaves room for the wide size.
fn whole_file(edit tx: Transaction, origin: Origin, all: [Part]) -> Record {
  proved require makes_up_file(origin, all), every part in all { part.note.origin == origin }
  claim before trees.join(_, _) { (old tx.view).supports(:wide_sizes) }
  claim if succeeds {
    result.name == origin.name
      and keeps_other_unknown_fields(old tx.view.generation, part_tag, all[0].record, result)
  }

  claim if succeeds {
    last trees.join(_, pieces) returned tree
      and pieces == all.map(part => part.record.tree)
      and tree == result.tree
  }

  var file = Record { ..all[0].record, name: origin.name }
  file.fields.remove(part_tag)
  proof fields.change_spares_other_unknown(all[0].record.fields, file.fields, part_tag)
  files.set_size(tx.view, edit file, origin.size)
  file.tree = trees.join(edit tx, all.map(part => part.record.tree))
  file.mark_changed()
  file
}

// The file takes its first part's place. Its record is shorter, so the directory can't grow.
fn with_parts_replaced(children: [Record], origin: Origin, whole: Record) -> List<Record> {
  claim every child in children { is_kept_or_replaced(result, child, origin, whole) }

  var all = List<Record>()
  for child in children {
    match Part.of(child) {
      some(part) if part.note.origin == origin => if part.note.position == 0 { all.push(whole) }
      else => all.push(child)
    }
  }

  all
}

spec fn is_kept_or_replaced(all: [Record], child: Record, origin: Origin, whole: Record) -> Bool {
  if Part.of(child) is some(part) and part.note.origin == origin {
    part.note.position > 0 or all.has(whole)
  } else {
    all.has(child)
  }
}

// Each file's parts come in that file's order.
fn parts_among(children: [Record]) -> List<Part> {
  claim every child in children {
    if Part.of(child) is some(part) { result.has(part) }
  }

  var found = children.filter_map(child => Part.of(child))
  found.sort_by_int(part => part.note.position)
  found
}

// `present` has the file's parts in one directory, and `is_name_in_use` says whether anything
// there, even one of those, has the file's name.
fn readiness_of(origin: Origin, present: [Part], is_name_in_use: Bool) -> Readiness {
  claim (result is :ready | :name_taken) == makes_up_file(origin, present)

  positions = present.map(part => Int(part.note.position))
  if present.size != origin.part_count() or positions != List.filled_by(present.size, at => at) {
    return :part_missing
  }

  if present.any(part => part.has_changed()) { return :part_changed }
  if present[1..].any(part => part.record.fields.all.any(field => field.tag != part_tag)) {
    return :field_would_be_lost
  }

  if is_name_in_use and present.all(part => part.record.name != origin.name) { return :name_taken }
  :ready
}
