// The directories from the root down to one that's being edited. Each holds a pointer to the one
// below, so they all change.

import ../device { Card }
import ../failure { Error }
import ../layout/records { Record }
import ../storage/transactions { DueIndex, Transaction, keeps_its_header }
import ./directories { Directory, Slot }

pub unique type Trail { above: List<(Directory, Slot)>, pub directory: Directory }

// This checks the root out, so the transaction can't commit until the trail is saved.
pub fn Trail.open(edit tx: Transaction, names: [Str]) -> Trail {
  proved require not tx.is_root_out
  claim if succeeds { tx.is_root_out and result.starts_at(tx.root) }

  root = tx.check_out_root()
  var trail = Trail { above: [], directory: Directory.open(tx.view, root) }
  trail.descend(edit tx, names)
  trail
}

// How many names lead from the root to the trail's directory.
pub fn Trail.depth(self) -> Size { @above.size }

// How many of a path's first names the trail has already followed.
pub fn Trail.depth_shared_with(self, names: [Text]) -> Size {
  var shared = 0
  while @above.get(shared) is some((_, slot)) and names.get(shared) == slot.record.name {
    shared += 1
  }

  shared
}

// Saves only the directories that aren't on the new path. So a change that edits many, in the order
// of a walk, opens and saves each of them once.
pub fn Trail.move_to(edit self, edit tx: Transaction, names: [Text]) {
  proved require @starts_at(tx.root)
  claim if succeeds { @starts_at(tx.root) }
  claim before Card.write(_, _) { keeps_its_header() }
  claim if old tx.holds_every_block { Card.write never called }

  // An edited directory is either saved, or stays open.
  claim before Trail.climb_to(trail, _, _) { identical(trail, old self) }
  claim if succeeds {
    if last Trail.climb_to(climbed, _, _) returned _ {
      @keeps_edits_of(climbed)
    } else {
      @keeps_edits_of(old self)
    }
  }

  shared = @depth_shared_with(names)
  if shared < @above.size {
    @climb_to(edit tx, shared)

    // It may come back here once for each of this directory's names.
    if shared < names.size { @directory.gather_hints(edit tx.view) }
  }

  @descend(edit tx, names[shared..].map(name => name[..]))
}

fn Trail.descend(edit self, edit tx: Transaction, names: [Str]) {
  proved require @starts_at(tx.root)
  claim if succeeds { @starts_at(tx.root) }

  // The directories that were open stay on the trail, with their edits.
  claim if succeeds { @keeps_edits_of(old self) }

  for name in names {
    invariant @starts_at(tx.root) and @keeps_edits_of(old self)

    slot = @directory.find(edit tx.view, name) else fail Error.missing
    @above.push((replace(edit @directory, Directory.open(tx.view, slot.record)), slot))
  }
}

pub fn Trail.save(take self, edit tx: Transaction) {
  proved require @starts_at(tx.root)
  claim before Card.write(_, _) { keeps_its_header() }
  claim if old tx.holds_every_block { Card.write never called }

  claim before Directory.close(directory, _) { is_next_to_close(directory, @directory) }
  claim if succeeds {
    last Directory.close(top, _) returned closed and (top.record, closed) == (old tx.root, tx.root)
  }

  claim if succeeds {
    Directory.close.calls.size == @above.size + 1 and not tx.is_root_out
  }

  @climb_to(edit tx, 0)
  @note_if_due_for_indexing(edit tx)
  root = (take @directory).close(edit tx)
  tx.check_in_root(root)
}

// Saves directories into their parents, until only `depth` are left above.
pub fn Trail.climb_to(edit self, edit tx: Transaction, depth: Size) {
  proved require @starts_at(tx.root)
  claim if succeeds { @starts_at(tx.root) }
  claim if old tx.holds_every_block { Card.write never called }

  // What's closed is the directory as it was edited, and then each parent once it has its child.
  claim before Directory.close(directory, _) { is_next_to_close(directory, old @directory) }
  claim if succeeds { is_next_to_close(@directory, old @directory) }

  // Each new record takes the place of the one that its directory was opened from.
  claim before Directory.replace(_, _, slot, record) {
    last Directory.close(child, _) returned closed
      and (child.record, closed) == (slot.record, record)
  }

  claim if succeeds {
    @above.size == min(depth, old @above.size)
      and Directory.close.calls.size == old @above.size - @above.size
  }

  while @above.size > depth {
    invariant @starts_at(tx.root) and @above.size >= min(depth, old @above.size)
    invariant Directory.close.calls.size == old @above.size - @above.size
    invariant is_next_to_close(@directory, old @directory)

    @note_if_due_for_indexing(edit tx)
    (parent, slot) = @above.pop() else panic("the loop checked")
    record = replace(edit @directory, parent).close(edit tx)
    @directory.replace(edit tx, slot, record)
  }
}

fn Trail.note_if_due_for_indexing(self, edit tx: Transaction) {
  if @directory.is_due_for_indexing(tx.view) {
    tx.due_indexes.push(DueIndex { directory: @above.map(((_, slot)) => copy slot.record.name) })
  }
}

spec fn is_next_to_close(directory: Directory, lowest: Directory) -> Bool {
  Directory.close.calls.size == Directory.replace.calls.size
    and if last Directory.replace(parent, _, _, _) returned _ {
      identical(directory, parent)
    } else {
      identical(directory, lowest)
    }
}

spec fn Trail.keeps_edits_of(self, earlier: Trail) -> Bool {
  depth = earlier.above.size
  depth <= @above.size
    and identical(@above[..depth], earlier.above[..])
    and (if depth < @above.size { @above[depth].0.contents() } else { @directory.contents() })
      == earlier.directory.contents()
}

pub spec fn Trail.starts_at(self, root: Record) -> Bool {
  leads_down(root, @above, @directory.record)
}

// The first directory was opened from the root, and each later one from the slot before it.
spec fn leads_down(root: Record, above: [(Directory, Slot)], lowest: Record) -> Bool {
  (parent, slot) = above.last() else return lowest == root
  slot.record == lowest and leads_down(root, above[..above.size - 1], parent.record)
}
