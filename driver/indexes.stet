// A directory's index: a hash table on the card that says which block each name is in.

import xxh
import ../device { Card, block_size }
import ../failure { Error }
import ../layout/fields { ApplicationTag, index_tag }
import ../layout/pointer { Tree, tree_size }
import ../layout/records { Record, may_follow }
import ../storage/transactions { Transaction }
import ../storage/trees
import ../storage/views { View }

const cell_size = 8
const min_bits = 9  // One block of cells.
const max_names_per_block = block_size / records.min_length

// The index's field begins with its tree.
const revision_at = tree_size
const count_at = revision_at + 8
const bits_at = count_at + 4
pub const field_size = bits_at + 1

// The table has 2^bits cells.
type Bits = Int where min_bits <= it <= 32

pub type Index { pub readonly tree: Tree, bits: Bits, pub readonly count: u32 }

// A stale index can't be searched. All that's left of it is the blocks to free.
pub type Status = absent | stale(Tree) | current(Index)

// An older driver raises a directory's revision and leaves the index's alone, so they then differ.
pub fn status_of(directory: Record) -> Status {
  claim if succeeds and result is :current(_) { made_for(directory) == some(directory.revision) }

  field = directory.fields.get(index_tag) else return :absent
  tree = Tree.decode(field)
  if field.size != field_size or field.load_le64(revision_at) != directory.revision {
    return :stale(tree)
  }

  bits = Bits.of(field[bits_at]) else return :stale(tree)
  count = field.load_le32(count_at)
  if count > Int(directory.size) * max_names_per_block { return :stale(tree) }

  :current(Index { tree, bits, count })
}

// The revision that a directory's index describes.
pub spec fn made_for(directory: Record) -> u64? {
  (try directory.fields.get(index_tag)).le64(revision_at)
}

pub spec fn is_behind(directory: Record) -> Bool {
  made_for(directory) is some(revision) and revision < directory.revision
}

pub spec fn is_ahead(directory: Record) -> Bool {
  made_for(directory) is some(revision) and revision > directory.revision
}

// Whatever record the frame puts in a directory's place, a change to the contents leaves the index
// behind, and one that's behind stays so.
pub proof fn frame_leaves_it_behind(before: Record, after: Record, caller_tag: ApplicationTag?) {
  require may_follow(:first, caller_tag, before, after) and not is_ahead(before)
  claim made_for(after) == made_for(before) and not is_ahead(after)
  claim if is_behind(before) or (after.tree, after.size) != (before.tree, before.size) {
    made_for(after) is none or is_behind(after)
  }

  fields.frame_knows_no_field(before.fields)
  fields.frame_knows_no_field(after.fields)
  if caller_tag is some(tag) {
    fields.removal_spares_other_tags(before.fields.all, tag, index_tag)
    fields.removal_spares_other_tags(after.fields.all, tag, index_tag)
  }
}

pub fn Index.field_for(self, revision: u64) -> List<u8> {
  claim result.le64(9) == revision

  concat([@tree.encode(), revision.le_bytes(), @count.le_bytes(), [u8(@bits)]])
}

// The field that keeps an index stale through its directory's next change. It takes the tree, since
// edits may have moved that before the index went stale.
pub fn stale_field(directory: Record, tree: Tree) -> List<u8> {
  claim if result.le64(9) is some(revision) { revision <= directory.revision }

  var field = copy directory.fields.get(index_tag) else panic("a stale index has a field")
  field[..tree_size].copy_from(tree.encode())
  if field.le64(revision_at) is some(revision) {
    field.store_le64(revision_at, min(revision, directory.revision))
  }

  field
}

pub fn Status.free(self, edit tx: Transaction) {
  match self {
    :absent => {}
    :stale(tree) => trees.free(edit tx, tree)
    :current(index) => trees.free(edit tx, index.tree)
  }
}

// A crowded index goes stale, so that a larger one is built.
pub fn Status.note_added(edit self, edit tx: Transaction, name: [u8], block: Size) {
  :current(index) = edit self else return
  if index.is_crowded() {
    self = :stale(index.tree)
  } else {
    index.add(edit tx, Lead.to(name, block))
  }
}

pub fn Status.note_removed(edit self, edit tx: Transaction, name: [u8], block: Size) {
  if edit self is :current(index) { index.remove(edit tx, Lead.to(name, block)) }
}

// Says that a name with this hash is in this block of the directory.
pub data Lead { hash: u32, block: Size }

pub fn Lead.to(name: [u8], block: Size) -> Lead { Lead { hash: xxh.xxh32(name), block } }

// A cell has the block's number plus one, so that zeros mean that it's empty.
fn Lead.cell(self) -> u64 { u64(@hash) | (u64(@block + 1) << 32) }

fn Lead.in_cell(cell: u64) -> Lead? {
  Lead { hash: u32.wrap(cell), block: try Size.of(Int(cell >> 32) - 1) }
}

// Lays the table out in memory, at most half full, and writes it in one pass.
pub fn build(edit tx: Transaction, leads: [Lead]) -> Index {
  // Only the commit knows whether there's room for it, and until then it mustn't wear the card.
  proved require tx.holds_every_block
  claim if old tx.holds_every_block { Card.write never called }

  bits = max(min_bits, u64(2 * leads.size).bit_width())
  var index = Index { tree: Tree {}, bits, count: u32(leads.size) }
  var cells = List.filled(index.cell_count() * cell_size, u8(0))
  for lead in leads {
    var at = index.home_of(lead.hash)
    while cells.load_le64(at * cell_size) != 0 { at = index.after(at) }
    cells.store_le64(at * cell_size, lead.cell())
  }

  trees.write(edit tx, edit index.tree, 0, cells)
  index
}

// The blocks that may hold a name. There's seldom more than one.
pub fn Index.blocks_for(self, edit view: View, name: [u8]) -> List<Size> {
  hash = xxh.xxh32(name)
  @cluster(edit view, @home_of(hash)).filter(lead => lead.hash == hash).map(lead => lead.block)
}

fn Index.is_crowded(self) -> Bool { @count >= @cell_count() / 4 * 3 }

fn Index.add(edit self, edit tx: Transaction, lead: Lead) {
  require not @is_crowded()

  home = @home_of(lead.hash)
  free = @after(home, @cluster(edit tx.view, home).size)
  @write_cell(edit tx, free, lead.cell())
  @count += 1
}

fn Index.remove(edit self, edit tx: Transaction, lead: Lead) {
  home = @home_of(lead.hash)
  cluster = @cluster(edit tx.view, home)
  var gap = cluster.find(lead) else fail Error.damaged("an index lacks a name")
  @count = @count.checked_sub(1) else fail Error.damaged("an index has the wrong count")

  // A search stops at an empty cell, so each later lead that was pushed past the gap moves back.
  for step in gap + 1..cluster.size {
    pushed_by = (home + step - @home_of(cluster[step].hash)).floor_mod(@cell_count())
    if pushed_by >= step - gap {
      @write_cell(edit tx, @after(home, gap), cluster[step].cell())
      gap = step
    }
  }

  @write_cell(edit tx, @after(home, gap), 0)
}

// The leads from one cell up to the next empty one.
fn Index.cluster(self, edit view: View, first: Int) -> List<Lead> {
  var leads = List<Lead>(), cells = [u8(0); 16 * cell_size]
  while leads.size <= @count {
    at = @after(first, leads.size)
    size = min(cells.size, (@cell_count() - at) * cell_size)
    trees.read(edit view, @tree, at * cell_size, edit cells[..size])
    for cell in cells[..size].chunks(cell_size) {
      leads.push(Lead.in_cell(cell.load_le64(0)) else return leads)
    }
  }

  fail Error.damaged("an index has the wrong count")
}

fn Index.write_cell(edit self, edit tx: Transaction, at: Int, cell: u64) {
  trees.write(edit tx, edit @tree, at * cell_size, cell.le_bytes())
}

fn Index.cell_count(self) -> Int { 1 << @bits }

fn Index.home_of(self, hash: u32) -> Int { Int(hash) & (@cell_count() - 1) }

fn Index.after(self, at: Int, steps: Int = 1) -> Int { (at + steps) & (@cell_count() - 1) }
