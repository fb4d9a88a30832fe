// The note on each part of a split file, which says what it's a part of. Every edit carries it over
// like an unknown field, so it means the same whichever drivers have had the card.

import ../failure { Error }
import ../layout/features { Generation }
import ../layout/fields { ApplicationTag, part_tag }
import ../layout/records { Record, is_valid_name, keeps_other_unknown_fields, may_follow }
import ../storage/trees
import ../storage/views { View }
import ./files

const number_at = 8
const size_at = 12
const position_at = 20
const revision_at = 24
const name_at = 32

pub type WideSize = Int where 0xffff_ffff <= it <= trees.max_size

// A file that was split. No two on a card have the same `sequence` and `number`.
pub data Origin {
  sequence: u64,  // Of the header that the downgrade found.
  number: u32,    // How many files that downgrade had split before this one.
  size: WideSize,
  name: Text,
}

// `revision` is the part's own, as the split left it.
pub data Note { origin: Origin, position: u32, revision: u64 }

pub data Part { record: Record, note: Note }

// Returns none if the file's unknown fields leave no room for a note. Its wide size counts too,
// since its first part may grow wide again.
pub fn Origin.for_file(view: View, file: Record, number: Size) -> Origin? {
  if not file.fields.has_spare_room(part_tag, name_at + file.name.size) { return none }

  size = files.size_of(view, file) else fail Error.too_large
  Origin { sequence: view.header.sequence, number: u32(number), size, name: file.name }
}

pub fn Origin.part_count(self) -> Size { @size.ceil_div(trees.part_size) }

pub fn Part.of(record: Record) -> Part? {
  note = try Note.decode(try record.fields.get(part_tag))
  if record.kind is :file { Part { record, note } } else { none }
}

// Every driver raises a file's revision when it resizes it or writes to it.
pub fn Part.has_changed(self) -> Bool {
  claim result == not @is_as_split()

  size_at_split = min(trees.part_size, @note.origin.size - @note.position * trees.part_size)
  @record.revision != @note.revision or @record.size != size_at_split
}

// The part has the revision that the split gave it, and ends where the next begins or the file
// ends.
pub spec fn Part.is_as_split(self) -> Bool {
  start = @note.position * (1 << 30)
  @record.revision == @note.revision
    and start + @record.size == min(start + (1 << 30), @note.origin.size)
}

// Whatever record an edit puts in a part's place, it's the same part. It only passes as unchanged
// if it did before, and has the very same blocks.
pub proof fn edit_never_hides_a_change(
  generation: Generation,
  caller_tag: ApplicationTag?,
  part: Part,
  after: Record,
) {
  require Part.of(part.record) == some(part) and part.note.revision <= part.record.revision
  require may_follow(generation, caller_tag, part.record, after)
  claim Part.of(after) == some(Part { ..part, record: after })
  claim part.note.revision <= after.revision
  claim if Part { ..part, record: after }.is_as_split() {
    part.is_as_split() and after.tree == part.record.tree
  }

  fields.note_is_carried_over(part.record.fields.all, generation)
  fields.note_is_carried_over(after.fields.all, generation)
  if caller_tag is some(tag) {
    fields.removal_spares_other_tags(part.record.fields.unknown_to(generation), tag, part_tag)
    fields.removal_spares_other_tags(after.fields.unknown_to(generation), tag, part_tag)
  }
}

// Makes a piece of a file into a part of that file alone, or with no origin, an ordinary file.
pub fn with_note(take piece: Record, origin: Origin?, position: Size) -> Record {
  claim result.fields.without(part_tag) == (old piece).fields.without(part_tag)
  claim every generation: Generation {
    keeps_other_unknown_fields(generation, part_tag, old piece, result)
  } by {
    fields.change_spares_other_unknown((old piece).fields, result.fields, part_tag)
  }

  match origin {
    none => piece.fields.remove(part_tag)
    some(file) => {
      note = Note { origin: file, position: u32(position), revision: piece.revision }
      if not piece.fields.set(part_tag, note.encode()) { panic("Origin.for_file found room") }
    }
  }

  piece
}

fn Note.encode(self) -> List<u8> {
  var bytes = List.filled(name_at, u8(0))
  bytes.store_le64(0, @origin.sequence)
  bytes.store_le32(number_at, @origin.number)
  bytes.store_le64(size_at, u64(@origin.size))
  bytes.store_le32(position_at, @position)
  bytes.store_le64(revision_at, @revision)
  bytes.extend(@origin.name)
  bytes
}

// Returns none for a note that no split could have written.
fn Note.decode(bytes: [u8]) -> Note? {
  name = try (try bytes.slice(name_at, bytes.size)).utf8()
  origin = Origin {
    sequence: bytes.load_le64(0),
    number: bytes.load_le32(number_at),
    size: try WideSize.of(bytes.load_le64(size_at)),
    name,
  }

  position = bytes.load_le32(position_at)
  if not is_valid_name(name) or position >= origin.part_count() { return none }
  Note { origin, position, revision: bytes.load_le64(revision_at) }
}

pub proof fn note_reads_back(note: Note) {
  require is_valid_name(note.origin.name) and note.position < note.origin.part_count()
  claim Note.decode(note.encode()) == some(note)
}
