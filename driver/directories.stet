// A directory that's open for lookups and edits.

part directories/searching, directories/editing, directories/upkeep

import ../device { Card, block_size }
import ../failure { Error }
import ../layout/fields { index_tag }
import ../layout/packing { Encoded, is_block_of, pack, records_in, room_in_block }
import ../layout/pointer { Tree }
import ../layout/records { Record, keeps_unknown_fields }
import ../storage/transactions { Transaction, keeps_its_header }
import ../storage/trees
import ../storage/views { View }
import ./indexes { Index, Lead, is_ahead, is_behind, made_for }

// Edits don't touch `record`. They only reach it through `close`, which raises its revision.
pub unique type Directory {
  pub readonly record: Record,
  tree: Tree,
  block_count: Size,
  pub readonly index: indexes.Status,
  hints: Map<List<u8>, Size>? = none,  // Each name's block, once `gather_hints` has been called.
  has_new_index: ProofOnly<Bool> = proof_only(false),
}
  // An index is only trusted at the revision that it was made for, or once it has been built
  // afresh, and only searched if it's trusted.
  claim if @index is :current(_) {
    made_for(@record) == some(@record.revision) or @has_new_index
  }
  claim every pub method {
    if @has_new_index and not old @has_new_index { indexes.build returned _ }
  }
  claim every pub method {
    if old @index is not :current(_) { Index.blocks_for never called }
  }
  claim every pub method {
    before Card.write(_, _) { keeps_its_header() }
  }

// What closing the directory would save.
pub spec fn Directory.contents(self) -> (Record, Tree, Size) { (@record, @tree, @block_count) }

pub fn Directory.open(view: View, record: Record) -> Directory {
  claim if succeeds and result.index is :current(_) { made_for(record) == some(record.revision) }
  claim if succeeds { not result.has_new_index }

  // The count limits a search, so a forged index costs no more than a card full of real names.
  claim if succeeds and result.index is :current(index) {
    index.count * 26 <= view.header.block_count * 4096
  }

  if record.kind is not :directory { fail Error.not_a_directory }
  if record.size > view.header.block_count { fail Error.damaged("a directory is too large") }

  index: indexes.Status = if view.uses_indexes { indexes.status_of(record) } else { :absent }
  Directory { record, tree: record.tree, block_count: record.size, index }
}

// These two only look, so their callers needn't hold a directory that could be edited.
pub fn children_of(edit view: View, record: Record) -> List<Record> {
  Directory.open(view, record).records(edit view)
}

pub fn index_of(view: View, record: Record) -> indexes.Status { Directory.open(view, record).index }

// Returns the directory's new record.
pub fn Directory.close(take self, edit tx: Transaction) -> Record {
  claim if succeeds {
    keeps_unknown_fields(old tx.view.generation, @record, result)
  }

  claim if succeeds {
    (result.kind, result.name) == (@record.kind, @record.name)
      and (result.tree, result.size) == (@tree, @block_count)
      and result.revision > @record.revision
  }

  // However often the frame changes a directory, its revision never meets the index's again.
  claim if succeeds and old tx.view.generation is :first and made_for(@record) is some(revision) {
    if revision <= @record.revision {
      made_for(result) == some(revision) and revision < result.revision
    }
  }

  // A stale index is never passed off as current. It has to be built again.
  claim if succeeds and is_behind(@record) {
    made_for(result) != some(result.revision) or @has_new_index
  }

  // No generation makes an index for a revision that's yet to come, which the frame might reach.
  claim if succeeds and not is_ahead(@record) { not is_ahead(result) }

  var record = @record
  record.mark_changed()
  record.tree = @tree
  record.size = u32(@block_count)
  tx.directory_blocks += trees.blocks_needed(@block_count) - trees.blocks_needed(@record.size)
  if tx.view.uses_indexes { @save_index_in(edit tx, edit record) }
  record
}

fn Directory.read_block(self, edit view: View, block: Size) -> List<u8> {
  claim if succeeds {
    any trees.read(_, tree, offset, bytes) returned _ {
      tree == @tree and offset == block * 4096 and is_block_of(bytes, result)
    }
  }

  var bytes = [u8(0); block_size]
  trees.read(edit view, @tree, block * block_size, edit bytes)
  packing.packed_in(bytes)
}

fn Directory.write_block(edit self, edit tx: Transaction, block: Size, packed: [u8]) {
  claim if succeeds {
    last trees.write(_, _, block * 4096, bytes) returned _ and is_block_of(bytes, packed)
  }

  var bytes = [u8(0); block_size]
  packing.store(packed, edit bytes)
  trees.write(edit tx, edit @tree, block * block_size, bytes)
}
