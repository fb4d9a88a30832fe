// When a directory's index gets built. Nothing else builds one.
//
// A directory is due for an index if it has a stale one, or is large enough and has none. An edit
// keeps a current index up to date, but never builds one. Directories are only noted as due:
// - by a trail, for each one that it saves, and
// - by `paths.find`, for the last one that it searches. A question or a copy passes that on.
//
// Their indexes are built once the call's own work is done, since only then is it known whether
// they fit. A change does that before its commit, and a question in a transaction of its own.

import ../device { Card }
import ../failure { Error }
import ../storage/transactions { DueIndex, Transaction, keeps_its_header }
import ./directories { Directory, UnreadableDirectory }
import ./trails { Trail }

// Ends a change. A directory that it only searched is tried first, and by itself. Those that it
// edited then get all of their indexes, or none.
pub fn build_all_due(edit tx: Transaction) {
  proved require not tx.is_root_out
  claim if succeeds { not tx.is_root_out }
  claim Card.write never called
  claim before Card.write(_, _) { keeps_its_header() }

  var edited = List<DueIndex>()
  for due in replace(edit tx.due_indexes, []) {
    if due.searched_for is none { edited.push(due) } else { _ = try_to_build(edit tx, [due]) }
  }

  if not edited.is_empty() { _ = try_to_build(edit tx, edited) }
}

// An index is only a shortcut, so this returns false, and leaves the transaction as it was, if they
// don't all fit or a bad block is in the way.
pub fn try_to_build(edit tx: Transaction, all: [DueIndex]) -> Bool {
  proved require not tx.is_root_out
  claim if succeeds { not tx.is_root_out }

  // Every lookup tries this again until it's committed, so a try that fails mustn't wear the card.
  claim Card.write never called
  claim before Card.write(_, _) { keeps_its_header() }

  tx.attempt((edit held) => {
    build(edit held, all) catch problem {
      match problem {
        Error(:full | :damaged(_)) | UnreadableDirectory(_) => return false
        Error(other) => fail other
      }
    }

    true
  })
}

// Saving a directory changes each one above it, so those are indexed too if they're due.
fn build(edit tx: Transaction, all: [DueIndex]) {
  proved require not tx.is_root_out and tx.holds_every_block
  claim if succeeds { not tx.is_root_out }
  claim if old tx.holds_every_block { Card.write never called }

  var trail = Trail.open(edit tx, [])
  for due in all {
    renew_up_to(edit tx, edit trail, trail.depth_shared_with(due.directory) + 1)
    trail.move_to(edit tx, due.directory)

    // An index that has decayed looks current until it's searched.
    if due.searched_for is some(name) { _ = trail.directory.find(edit tx.view, name) }
  }

  renew_up_to(edit tx, edit trail, 0)
  trail.save(edit tx)
}

// Renews the index of each directory that the trail is about to leave, from the bottom up to this
// depth. Each has to wait until its child is saved, since that may move its records.
fn renew_up_to(edit tx: Transaction, edit trail: Trail, top: Size) {
  proved require trail.starts_at(tx.root) and tx.holds_every_block
  claim if succeeds { trail.starts_at(tx.root) }
  claim if old tx.holds_every_block { Card.write never called }

  for depth in reverse top..trail.depth() + 1 {
    trail.climb_to(edit tx, depth)
    trail.directory.renew_index(edit tx)
  }
}
