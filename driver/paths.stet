// Following a path down from the root, and carrying an edit back up to it.
//
// An edit claims not to read the header again, so it writes under the flags that let it begin.

import ../device { Card }
import ../failure { Error }
import ../layout/pointer { Tree }
import ../layout/records { Record, is_valid_name }
import ../storage/headers
import ../storage/transactions { Transaction }
import ../storage/trees
import ../storage/views { View }
import ./directories { Directory, Slot }

// Every path starts at the root, so slashes at its ends make no difference.
pub fn parse(path: Str) -> List<Str> {
  names = path.split('/').filter(name => not name.is_empty())
  if not names.all(is_valid_name) { fail Error.invalid_path }
  names
}

// `unindexed_depth` counts the names that lead to the last directory that was due for indexing.
pub data Lookup { record: Record?, unindexed_depth: Size? = none }

pub fn find(edit view: View, names: [Str]) -> Lookup {
  var lookup = Lookup { record: view.header.root }
  for depth, name in names {
    var directory = Directory.open(view, lookup.record else break)
    lookup.record = directory.find(edit view, name)?.record
    if directory.is_due_for_indexing(view) { lookup.unindexed_depth = depth }
  }

  lookup
}

// Brings the indexes along a path up to date. Repeating the search shows up any that has decayed.
pub fn reindex(edit tx: Transaction, names: [Str]) {
  claim before Card.write(_, _) { headers.read never called }

  _ = edit_parent(edit tx, names, (edit inner, edit directory, name) => {
    directory.find(edit inner.view, name)
  })
}

// Each directory above holds a pointer to the one below, so they all change too.
fn edit_directory<T: Owned>(
  edit tx: Transaction,
  names: [Str],
  change: fn(edit Transaction, edit Directory) -> T fails Error,
) -> T {
  var directory = Directory.open(tx.view, tx.root), above = List<(Directory, Slot)>()
  for name in names {
    slot = directory.find(edit tx.view, name) else fail Error.missing
    above.push((replace(edit directory, Directory.open(tx.view, slot.record)), slot))
  }

  outcome = change(edit tx, edit directory)

  while above.pop() is some((parent, slot)) {
    record = replace(edit directory, parent).close(edit tx)
    directory.replace(edit tx, slot, record)
  }

  tx.root = directory.close(edit tx)
  outcome
}

// Passes `change` the directory that the path ends in, and the path's last name.
fn edit_parent<T: Owned>(
  edit tx: Transaction,
  names: [Str],
  change: fn(edit Transaction, edit Directory, Str) -> T fails Error,
) -> T {
  name = names.last() else fail Error.invalid_path
  edit_directory(edit tx, names[..names.size - 1], (edit inner, edit directory) => {
    change(edit inner, edit directory, name)
  })
}

// Gives the record the path's last name, which has to be free.
pub fn attach(edit tx: Transaction, names: [Str], record: Record) {
  claim before Card.write(_, _) { headers.read never called }

  edit_parent(edit tx, names, (edit inner, edit directory, name) => {
    if directory.find(edit inner.view, name) is not none { fail Error.exists }
    directory.add(edit inner, Record { ..record, name })
  })
}

// Takes a record out of its directory, and leaves its blocks in use.
pub fn detach(edit tx: Transaction, names: [Str]) -> Record {
  claim before Card.write(_, _) { headers.read never called }

  edit_parent(edit tx, names, (edit inner, edit directory, name) => {
    slot = directory.find(edit inner.view, name) else fail Error.missing
    directory.remove(edit inner, slot)
    slot.record
  })
}

pub fn remove(edit tx: Transaction, names: [Str]) {
  claim before Card.write(_, _) { headers.read never called }

  record = detach(edit tx, names)
  if record.kind is :directory and record.size > 0 { fail Error.not_empty }

  trees.free(edit tx, record.tree)
  for field in record.fields.all {
    if field.owns_tree() { trees.free(edit tx, Tree.decode(field.value)) }
  }
}

// With `create`, a name that's free starts as an empty file.
pub fn edit_record(
  edit tx: Transaction,
  names: [Str],
  create: Bool,
  change: fn(edit Transaction, edit Record) fails Error,
) {
  if names.is_empty() {
    var root = tx.root
    change(edit tx, edit root)
    tx.root = root
    return
  }

  edit_parent(edit tx, names, (edit inner, edit directory, name) => {
    found = directory.find(edit inner.view, name)
    if found is none and not create { fail Error.missing }

    var record = copy found?.record else Record { kind: :file, name }
    change(edit inner, edit record)
    match found {
      some(slot) => directory.replace(edit inner, slot, record)
      none => directory.add(edit inner, record)
    }
  })
}

pub fn replace_records(edit tx: Transaction, names: [Str], all: [Record]) {
  claim before Card.write(_, _) { headers.read never called }

  edit_directory(
    edit tx,
    names,
    (edit inner, edit directory) => directory.replace_all(edit inner, all),
  )
}
