// Finding and editing records by their paths.

import ../device { Card }
import ../failure { Error }
import ../layout/pointer { Tree }
import ../layout/records { Record, is_valid_name, max_name_size }
import ../storage/transactions { DueIndex, Transaction, keeps_its_header }
import ../storage/trees
import ../storage/views { View }
import ./directories { Directory }
import ./trails { Trail }

// Every path starts at the root, so slashes at its ends make no difference.
pub fn parse(path: Str) -> List<Str> {
  names = path.split('/').filter(name => not name.is_empty())
  if not names.all(is_valid_name) { fail Error.invalid_path }
  names
}

// `due_index` is for the last directory on the way that's due for one.
pub data Lookup { record: Record?, due_index: DueIndex? = none }

pub fn find(edit view: View, names: [Str]) -> Lookup {
  var record: Record? = view.header.root, due_depth: Size? = none
  for depth, name in names {
    var directory = Directory.open(view, record else break)
    record = directory.find(edit view, name)?.record
    if directory.is_due_for_indexing(view) { due_depth = depth }
  }

  depth = due_depth else return Lookup { record }
  directory = names[..depth].map(name => copy name)
  Lookup { record, due_index: DueIndex { directory, searched_for: names[depth] } }
}

fn split_last(names: [Str]) -> ([Str], Str) {
  name = names.last() else fail Error.invalid_path
  (names[..names.size - 1], name)
}

// Gives the record the path's last name, which has to be free.
pub fn attach(edit tx: Transaction, names: [Str], record: Record) {
  require if names.last() is some(name) { name.size <= max_name_size }
  proved require not tx.is_root_out
  claim if succeeds { not tx.is_root_out }
  claim before Card.write(_, _) { keeps_its_header() }
  claim before Trail.save(trail, _) {
    last Directory.add(directory, _, added) returned _
      and identical(trail.directory, directory)
      and added == Record { ..record, name: added.name }
      and added.name == names.last()
  }

  reserve(edit tx, names).fill(edit tx, record)
}

// A name that's free, with the trail to its directory.
pub unique type Vacancy { trail: Trail, name: Str }

pub spec fn Vacancy.starts_at(self, root: Record) -> Bool { @trail.starts_at(root) }

// Fails if the path's last name is taken. The transaction can't commit until it's filled.
pub fn reserve(edit tx: Transaction, names: [Str]) -> Vacancy {
  proved require not tx.is_root_out

  (parent, name) = split_last(names)
  var trail = Trail.open(edit tx, parent)
  if trail.directory.find(edit tx.view, name) is not none { fail Error.exists }
  Vacancy { trail, name }
}

pub fn Vacancy.fill(take self, edit tx: Transaction, record: Record) {
  proved require @starts_at(tx.root)

  @trail.directory.add(edit tx, Record { ..record, name: @name })
  (take @trail).save(edit tx)
}

// Takes a record out of its directory, and leaves its blocks in use.
pub fn detach(edit tx: Transaction, names: [Str]) -> Record {
  proved require not tx.is_root_out
  claim if succeeds { not tx.is_root_out }
  claim if succeeds {
    last Directory.find returned some(slot) and slot.record == result
  }

  claim before Trail.save(trail, _) {
    last Directory.remove(directory, _, slot) returned _
      and identical(trail.directory, directory)
      and last Directory.find(_, _, name) returned found
      and (found, some(name)) == (some(slot), names.last())
  }

  (parent, name) = split_last(names)
  var trail = Trail.open(edit tx, parent)
  slot = trail.directory.find(edit tx.view, name) else fail Error.missing
  trail.directory.remove(edit tx, slot)
  trail.save(edit tx)
  slot.record
}

pub fn remove(edit tx: Transaction, names: [Str]) {
  proved require not tx.is_root_out
  claim if succeeds { not tx.is_root_out }

  record = detach(edit tx, names)
  if record.kind is :directory and record.size > 0 { fail Error.not_empty }

  trees.free(edit tx, record.tree)
  for field in record.fields.all {
    if field.owns_tree() { trees.free(edit tx, Tree.decode(field.value)) }
  }
}

// With `create`, a name that's free starts as an empty file.
pub fn edit_record(
  edit tx: Transaction,
  names: [Str],
  create: Bool,
  change: fn(edit Transaction, edit Record) fails Error,
) {
  proved require not tx.is_root_out
  claim if succeeds { not tx.is_root_out }
  claim before Trail.save(trail, _) {
    if last Directory.find returned none {
      last Directory.add(directory, _, _) returned _ and identical(trail.directory, directory)
    } else {
      last Directory.replace(directory, _, _, _) returned _
        and identical(trail.directory, directory)
    }
  }

  if names.is_empty() {
    var root = tx.check_out_root()
    change(edit tx, edit root)
    return tx.check_in_root(root)
  }

  (parent, name) = split_last(names)
  var trail = Trail.open(edit tx, parent)
  found = trail.directory.find(edit tx.view, name)
  if found is none and not create { fail Error.missing }

  var record = copy found?.record else Record { kind: :file, name }
  change(edit tx, edit record)
  match found {
    some(slot) => trail.directory.replace(edit tx, slot, record)
    none => trail.directory.add(edit tx, record)
  }

  trail.save(edit tx)
}
