// A run of bytes that's kept in a tree of blocks. A change copies the blocks that it touches.

import ../device { Card, block_size }
import ../failure { Error }
import ../layout/pointer { Height, Pointer, Tree, hole, max_height, pointer_size }
import ./blocks
import ./transactions { Transaction }
import ./views { View }

const fanout = block_size / pointer_size
const part_height = 2  // Which holds 1 GiB.

pub const max_size = reach(max_height)
pub const part_size = reach(part_height)

// How many bytes a tree of this height holds.
fn reach(height: Height) -> Int { block_size * fanout.pow(height) }

// The share of a read or a write that falls to one child of a node. `offset` is a position in the
// child, and `from..to` is a range of the caller's bytes.
data Share { slot: Int, offset: Int, from: Int, to: Int }

fn shares(height: Height, offset: Int, size: Int) -> List<Share> {
  child_reach = reach(height - 1)
  var all = List<Share>()
  for slot in offset / child_reach..(offset + size).ceil_div(child_reach) {
    start = max(offset, slot * child_reach)
    end = min(offset + size, (slot + 1) * child_reach)
    all.push(Share {
      slot,
      offset: start - slot * child_reach,
      from: start - offset,
      to: end - offset,
    })
  }

  all
}

// The shares that can go between the card and the caller's memory together, with no copy.
fn bulk_range(height: Height, all: [Share]) -> (Int, Int) {
  if height > 1 or all.size < 2 { return (0, 0) }

  last = all[all.size - 1]
  (Int(all[0].offset > 0), all.size - Int(last.to - last.from < block_size))
}

fn child(node: [u8], slot: Int) -> Pointer { Pointer.load(node, slot * pointer_size) }

fn subtree(node: [u8], slot: Int, height: Height) -> Tree {
  Tree { root: child(node, slot), height: height - 1 }
}

pub fn read(edit view: View, tree: Tree, offset: Size, edit into: [u8]) {
  held = if tree.root.is_hole() { 0 } else { (reach(tree.height) - offset).clamp(0, into.size) }
  into[held..].fill(0)
  if held == 0 { return }

  block = view.read_block(tree.root)
  if tree.height == 0 { return into[..held].copy_from(block[offset..offset + held]) }

  all = shares(tree.height, offset, held)
  (start, end) = bulk_range(tree.height, all)
  if start < end {
    pointers = all[start..end].map(share => child(block, share.slot))
    view.read_blocks(pointers, edit into[all[start].from..all[end - 1].to])
  }

  for share in all[..start] + all[end..] {
    lower = subtree(block, share.slot, tree.height)

    // allow(may-not-terminate): each call is one level lower, in a tree of at most five.
    read(edit view, lower, share.offset, edit into[share.from..share.to])
  }
}

// `reaches_end` says that the tree holds only zeros past the bytes that `data` replaces.
pub fn write(
  edit tx: Transaction,
  edit tree: Tree,
  offset: Size,
  data: [u8],
  reaches_end: Bool = false,
) {
  require offset + data.size <= max_size
  claim if old tx.holds_every_block { Card.write never called }

  if data.is_empty() { return }
  tx.ensure_room(data.size / block_size)
  while reach(tree.height) < offset + data.size { raise(edit tx, edit tree) }
  tree.root = write_within(edit tx, tree, offset, data, reaches_end)
}

fn raise(edit tx: Transaction, edit tree: Tree) {
  tree.height += 1
  if tree.root.is_hole() { return }

  var node = blocks.zeros(1)
  tree.root.store(edit node, 0)
  tree.root = tx.add_block(node)
}

// Returns the tree's new root.
fn write_within(
  edit tx: Transaction,
  tree: Tree,
  offset: Int,
  data: [u8],
  reaches_end: Bool,
) -> Pointer {
  claim if old tx.holds_every_block { Card.write never called }

  if tree.height == 0 and data.size == block_size { return replace_block(edit tx, tree.root, data) }

  replaces_all = offset == 0 and (reaches_end or data.size == reach(tree.height))
  var block = if tree.height > 0 and replaces_all {
    read_to_discard(edit tx.view, tree.root)
  } else {
    tx.view.read_block(tree.root)
  }

  if tree.height == 0 {
    block[offset..offset + data.size].copy_from(data)
    return replace_block(edit tx, tree.root, block)
  }

  all = shares(tree.height, offset, data.size)
  (start, end) = bulk_range(tree.height, all)
  if start < end {
    for at, pointer in tx.add_blocks(data[all[start].from..all[end - 1].to]) {
      slot = all[start + at].slot
      tx.free_block(child(block, slot))
      pointer.store(edit block, slot * pointer_size)
    }
  }

  for share in all[..start] + all[end..] {
    lower = subtree(block, share.slot, tree.height)

    // allow(may-not-terminate): each call is one level lower, in a tree of at most five.
    pointer = write_within(edit tx, lower, share.offset, data[share.from..share.to], reaches_end)
    pointer.store(edit block, share.slot * pointer_size)
  }

  replace_block(edit tx, tree.root, block)
}

fn replace_block(edit tx: Transaction, previous: Pointer, take bytes: List<u8>) -> Pointer {
  tx.free_block(previous)
  tx.add_block(bytes)
}

// Frees everything past `size`, which then reads as zeros.
pub fn truncate(edit tx: Transaction, edit tree: Tree, size: Size) {
  if size == 0 or tree.root.is_hole() { return free(edit tx, replace(edit tree, Tree {})) }
  if size >= reach(tree.height) { return }

  while tree.height > 0 and size <= reach(tree.height - 1) {
    node = tx.view.read_block(tree.root)
    free_children(edit tx, node, 1, tree.height)
    tx.free_block(tree.root)
    tree = subtree(node, 0, tree.height)
  }

  tree.root = cut(edit tx, tree, size)
}

// Returns the root of a tree of the same height that has only the first `size` bytes.
fn cut(edit tx: Transaction, tree: Tree, size: Int) -> Pointer {
  claim if old tx.holds_every_block { Card.write never called }

  if tree.root.is_hole() or size == reach(tree.height) { return tree.root }

  var block = tx.view.read_block(tree.root)
  if tree.height == 0 {
    block[size..].fill(0)
  } else {
    child_reach = reach(tree.height - 1)
    last = (size - 1) / child_reach
    free_children(edit tx, block, last + 1, tree.height)
    block[(last + 1) * pointer_size..].fill(0)

    // allow(may-not-terminate): each call is one level lower, in a tree of at most five.
    pointer = cut(edit tx, subtree(block, last, tree.height), size - last * child_reach)
    pointer.store(edit block, last * pointer_size)
  }

  replace_block(edit tx, tree.root, block)
}

pub fn free(edit tx: Transaction, tree: Tree) {
  if tree.height > 0 and not tree.root.is_hole() {
    node = read_to_discard(edit tx.view, tree.root)

    // allow(may-not-terminate): each call is one level lower, in a tree of at most five.
    free_children(edit tx, node, 0, tree.height)
  }

  tx.free_block(tree.root)
}

// Reads a block of pointers, when nothing below it will be kept. One that has decayed could lead to
// anyone's blocks, so it counts as all holes, and the blocks that it led to stay marked as in use.
fn read_to_discard(edit view: View, node: Pointer) -> List<u8> {
  claim if succeeds {
    blocks.checksum(result) == node.checksum or result.all(byte => byte == 0)
  }

  view.read_unless_decayed(node) else blocks.zeros(1)
}

fn free_children(edit tx: Transaction, node: [u8], first_slot: Int, height: Height) {
  for slot in first_slot..fanout {
    if not child(node, slot).is_hole() { free(edit tx, subtree(node, slot, height)) }
  }
}

// Returns a tree with the same bytes and the same holes, in blocks of its own.
pub fn duplicate(edit tx: Transaction, tree: Tree) -> Tree {
  _ = room_to_duplicate(edit tx, tree)
  Tree { ..tree, root: duplicate_within(edit tx, tree) }
}

// Counts the blocks without reading any data. It fails as soon as they're too many for the card,
// since a forged tree can lead to the same few blocks billions of times.
fn room_to_duplicate(edit tx: Transaction, tree: Tree) -> Int {
  if tree.root.is_hole() { return 0 }
  if tree.height == 0 { return 1 }

  node = tx.view.read_block(tree.root)
  var below = 0
  for slot in used_slots(node) {
    // allow(may-not-terminate): each call is one level lower, in a tree of at most five.
    below += room_to_duplicate(edit tx, subtree(node, slot, tree.height))
    tx.ensure_room(below + 1)
  }

  below + 1
}

// Returns the new tree's root.
fn duplicate_within(edit tx: Transaction, tree: Tree) -> Pointer {
  if tree.root.is_hole() { return hole }

  var block = tx.view.read_block(tree.root)
  if tree.height == 1 {
    duplicate_data(edit tx, edit block)
  } else if tree.height > 1 {
    for slot in used_slots(block) {
      // allow(may-not-terminate): each call is one level lower, in a tree of at most five.
      pointer = duplicate_within(edit tx, subtree(block, slot, tree.height))
      pointer.store(edit block, slot * pointer_size)
    }
  }

  tx.add_block(block)
}

// Points a node at copies of its blocks of data. They go together, and are 2 MiB at most.
fn duplicate_data(edit tx: Transaction, edit node: [u8]) {
  slots = used_slots(node)
  var data = blocks.zeros(slots.size)
  tx.view.read_blocks(slots.map(slot => child(node, slot)), edit data)
  for at, pointer in tx.add_blocks(data) { pointer.store(edit node, slots[at] * pointer_size) }
}

fn used_slots(node: [u8]) -> List<Int> {
  var slots = List<Int>()
  for slot in 0..fanout {
    if not child(node, slot).is_hole() { slots.push(slot) }
  }

  slots
}

// Takes a tree apart into trees of 1 GiB each, without copying any data.
pub fn split(edit tx: Transaction, tree: Tree, size: Size) -> List<Piece> {
  var pieces = List.filled_by(size.ceil_div(part_size), at => Piece {
    size: min(part_size, size - at * part_size),
  })

  deal_out(edit tx, tree, 0, edit pieces)
  pieces
}

pub data Piece { size: Int, tree: Tree = Tree {} }

fn deal_out(edit tx: Transaction, tree: Tree, position: Int, edit pieces: [Piece]) {
  if tree.root.is_hole() { return }

  if tree.height <= part_height {
    if position >= pieces.size { fail Error.damaged("a file has blocks past its end") }
    pieces[position].tree = tree
    return
  }

  node = tx.view.read_block(tree.root)
  tx.free_block(tree.root)
  for slot in 0..fanout {
    // allow(may-not-terminate): each call is one level lower, in a tree of at most five.
    deal_out(edit tx, subtree(node, slot, tree.height), position * fanout + slot, edit pieces)
  }
}

// Undoes `split`. It reads nothing, and only adds the blocks that lead down to the pieces.
pub fn join(edit tx: Transaction, pieces: [Tree]) -> Tree {
  require 1 <= pieces.size <= max_size / part_size

  if pieces.any(piece => piece.height > part_height) { fail Error.damaged("a part is too tall") }

  var level = copy pieces
  for height in part_height + 1..=max_height {
    level = level.chunks(fanout).map(children => tie(edit tx, children, height))
  }

  level[0]
}

// Puts trees side by side under a node of this height, unless only the first has any blocks.
fn tie(edit tx: Transaction, children: [Tree], height: Height) -> Tree {
  require 1 <= children.size <= fanout

  if children[1..].all(tree => tree.root.is_hole()) { return children[0] }

  var node = blocks.zeros(1)
  for slot in 0..children.size {
    var lower = children[slot]
    while lower.height < height - 1 { raise(edit tx, edit lower) }
    lower.root.store(edit node, slot * pointer_size)
  }

  Tree { root: tx.add_block(node), height }
}

// How many blocks a tree with no holes takes up, if this many of them hold data.
pub fn blocks_needed(data_blocks: Size) -> Int {
  var total: Int = data_blocks, level: Int = data_blocks
  while level > 1 {
    level = level.ceil_div(fanout)
    total += level
  }

  total
}
