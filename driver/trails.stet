// The directories from the root down to one that's being edited. Each holds a pointer to the one
// below, so they all change.

import ../device { Card }
import ../failure { Error }
import ../layout/records { Record }
import ../storage/transactions { Transaction, keeps_its_header }
import ./directories { Directory, Slot }

pub unique type Trail { above: List<(Directory, Slot)>, pub directory: Directory }

// This checks the root out, so the transaction can't commit until the trail is saved.
pub fn Trail.open(edit tx: Transaction, names: [Str]) -> Trail {
  proved require not tx.is_root_out
  claim if succeeds { tx.is_root_out and result.starts_at(tx.root) }

  root = tx.check_out_root()
  var directory = Directory.open(tx.view, root), above = List<(Directory, Slot)>()
  for name in names {
    invariant leads_down(tx.root, above, directory.record)

    slot = directory.find(edit tx.view, name) else fail Error.missing
    above.push((replace(edit directory, Directory.open(tx.view, slot.record)), slot))
  }

  Trail { above, directory }
}

pub fn Trail.save(take self, edit tx: Transaction) {
  proved require @starts_at(tx.root)
  claim before Card.write(_, _) { keeps_its_header() }
  claim if old tx.holds_every_block { Card.write never called }

  // What's closed is the directory as it was edited, and then each parent once it has its child.
  claim before Directory.close(directory, _) {
    Directory.close.calls.size == Directory.replace.calls.size
      and if last Directory.replace(parent, _, _, _) returned _ {
        identical(directory, parent)
      } else {
        identical(directory, @directory)
      }
  }

  // Each new record takes the place of the one that its directory was opened from.
  claim before Directory.replace(_, _, slot, record) {
    last Directory.close(child, _) returned closed
      and (child.record, closed) == (slot.record, record)
  }

  claim if succeeds {
    last Directory.close(top, _) returned closed and (top.record, closed) == (old tx.root, tx.root)
  }

  claim if succeeds {
    Directory.close.calls.size == @above.size + 1 and not tx.is_root_out
  }

  var above = take @above, directory = take @directory
  spec depth = above.size
  while above.pop() is some((parent, slot)) {
    invariant leads_down(tx.root, above, directory.record)
    invariant Directory.close.calls.size == depth - above.size
    invariant Directory.replace.calls.size == depth - above.size
    invariant if last Directory.replace(edited, _, _, _) returned _ {
      identical(directory, edited)
    } else {
      identical(directory, old @directory)
    }

    record = replace(edit directory, parent).close(edit tx)
    directory.replace(edit tx, slot, record)
  }

  root = directory.close(edit tx)
  tx.check_in_root(root)
}

pub spec fn Trail.starts_at(self, root: Record) -> Bool {
  leads_down(root, @above, @directory.record)
}

// The first directory was opened from the root, and each later one from the slot before it.
spec fn leads_down(root: Record, above: [(Directory, Slot)], lowest: Record) -> Bool {
  (parent, slot) = above.last() else return lowest == root
  slot.record == lowest and leads_down(root, above[..above.size - 1], parent.record)
}
