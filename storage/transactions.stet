// A change to a volume, which reaches the card whole or not at all.

import ../device { Card, block_size }
import ../failure { Error }
import ../layout/features { Feature, Flags, Generation, can_preserve, keeps_unknown_flags }
import ../layout/fields { ApplicationTag }
import ../layout/pointer { Pointer, max_height }
import ../layout/records { Record, may_follow }
import ./blocks
import ./headers { Header }
import ./space { Space }
import ./views { View }

const max_unwritten_blocks = 1024

// Shortening a file copies one block at each level of its tree.
const room_to_shorten = max_height + 1

// Dropping one without `commit` abandons it, as it has only written to free space.
pub unique type Transaction {
  pub view: View,
  pub readonly root: Record,
  pub readonly flags: Flags,
  pub directory_blocks: Int,
  pub readonly is_root_out: ProofOnly<Bool> = proof_only(false),
  pub readonly caller_tag: ProofOnly<ApplicationTag?> = proof_only(none),
  pub readonly holds_every_block: Bool = false,
  pub due_indexes: List<DueIndex> = [],
  space: Space,
}

// The path of a directory that's due for an index, which driver/indexing.stet will try to build. If
// it was only searched, and not edited, `searched_for` is the name that was wanted.
pub data DueIndex { directory: List<Text>, searched_for: Text? = none }

pub fn Transaction.begin(generation: Generation) -> Transaction {
  claim before blocks.write(_, _) { is_cleared_to_write(generation) }
  claim if succeeds { is_cleared_to_write(generation) }
  claim if succeeds {
    last headers.read_for_change returned found
      and result.view.header == found.header
      and result.view.generation == generation
      and result.root == found.header.root
      and result.flags == found.header.flags
      and not result.is_root_out
      and result.caller_tag is none
  }

  found = headers.read_for_change(generation)
  header = found.header
  if header.flags.access_for(generation) is not :read_write { fail Error.read_only }

  found.mend()
  Transaction {
    view: View.new(generation, header),
    root: header.root,
    flags: header.flags,
    directory_blocks: header.directory_blocks,
    space: Space.new(header),
  }
}

// Both copies of the header were read during this call, and when they were last read, it had no
// feature that this generation can't preserve.
pub spec fn is_cleared_to_write(generation: Generation) -> Bool {
  last headers.read_for_change returned found and can_preserve(generation, found.header.flags)
}

// An edit doesn't read the header again, so it writes under the flags that let it begin. Claiming
// this spares the proof of each call a long search through the edit's code.
pub spec fn keeps_its_header() -> Bool { headers.read_for_change never called }

pub fn Transaction.turn_on(edit self, feature: Feature) { @flags.add(feature) }

pub fn Transaction.downgrade_flags(edit self, target: Generation) {
  @flags = @flags.downgraded_to(target)
}

// Notes, for the proofs alone, that the application has asked for this field of its own to change.
pub fn Transaction.allow_change_to(edit self, tag: ApplicationTag) { @caller_tag = proof_only(tag) }

pub spec fn Transaction.may_replace(self, before: Record, after: Record) -> Bool {
  may_follow(@view.generation, @caller_tag, before, after)
}

// Returns the root for an edit, which has to be checked in before another starts, or the commit.
pub fn Transaction.check_out_root(edit self) -> Record {
  proved require not @is_root_out

  @is_root_out = proof_only(true)
  @root
}

pub fn Transaction.check_in_root(edit self, take record: Record) {
  proved require @may_replace(@root, record)

  @is_root_out = proof_only(false)
  @root = record
}

// Lets a large write fail before it has filled the card.
pub fn Transaction.ensure_room(self, block_count: Int) {
  if block_count > @space.available { fail Error.full }
}

// From here on nothing is written before the commit, however much memory that takes.
pub fn Transaction.hold_every_block(edit self) { @holds_every_block = true }

// Takes a step that the change can do without, and returns whether it was kept. It's undone if it
// returns false or leaves too little room.
pub fn Transaction.attempt(edit self, step: fn(edit Transaction) -> Bool fails Error) -> Bool {
  proved require not @is_root_out
  claim if succeeds { not @is_root_out }

  // This shows that enough is saved. The card needs no undoing, since the step's blocks are held in
  // memory, and nor does the view's cache, which only has what's on the card.
  claim if succeeds and not result {
    identical(self, Transaction { ..old self, view: @view, holds_every_block: true })
      and identical(@view.unwritten, old @view.unwritten)
  }

  @hold_every_block()
  before = (copy @root, @directory_blocks, copy @due_indexes, copy @space, copy @view.unwritten)
  if step(edit self) and @leaves_enough_room() { return true }

  (@root, @directory_blocks, @due_indexes, @space, @view.unwritten) = before
  @is_root_out = proof_only(false)
  false
}

// Holds the block in memory for now, since one change often replaces the same block many times.
pub fn Transaction.add_block(edit self, take bytes: List<u8>) -> Pointer {
  require bytes.size == block_size

  if @view.unwritten.size >= max_unwritten_blocks and not @holds_every_block {
    @write_held_blocks()
  }

  pointer = Pointer { block: u32(@space.allocate(1).first), checksum: blocks.checksum(bytes) }
  @view.unwritten[pointer.block] = bytes
  pointer
}

// Writes whole blocks straight from the caller's memory, with one request for each free run.
pub fn Transaction.add_blocks(edit self, data: [u8]) -> List<Pointer> {
  require data.size % block_size == 0

  if @holds_every_block {
    return data.chunks(block_size).map(block => @add_block(block))
  }

  var pointers = List<Pointer>(), rest = data
  while not rest.is_empty() {
    run = @space.allocate(rest.size / block_size)
    blocks.write(run.first, rest[..run.count * block_size])
    for block in run.first..run.first + run.count {
      pointers.push(Pointer { block: u32(block), checksum: blocks.checksum(rest[..block_size]) })
      rest = rest[block_size..]
    }
  }

  pointers
}

pub fn Transaction.free_block(edit self, pointer: Pointer) {
  if pointer.is_hole() { return }
  @space.free(pointer.block)
  _ = @view.unwritten.swap_remove(pointer.block)
}

pub fn Transaction.commit(take self) {
  proved require not @is_root_out

  // No change, whichever call makes it, touches a flag or a spare byte that the driver doesn't
  // know.
  proved require keeps_unknown_flags(@view.generation, @view.header.flags, @flags)
  claim before headers.write(header) {
    header.flags == @flags and header.spare == @view.header.spare and header.root == @root
  }

  claim before headers.write(header) { header.sequence > @view.header.sequence }
  claim before headers.write(_) { Card.flush returned :done and blocks.is_flushed() }
  claim if succeeds { headers.write returned _ }
  claim if fails :full or fails :damaged(_) { Card.write never called }
  claim before Card.write(_, _) { keeps_its_header() }

  // No change eats into the five blocks that shortening a file may need, and one that takes no room
  // is never refused for lack of it.
  spec room_before = spare_room(old @view.header)

  claim before headers.write(header) { spare_room(header) >= min(room_before, 5) }
  claim if fails :full and room_before >= 0 {
    space.capacity_of(old @view.header) - old @space.used - old @directory_blocks
      < min(room_before, 5)
  }

  if not @leaves_enough_room() { fail Error.full }

  sequence = @view.header.sequence.checked_add(1)
  var header = Header {
    ..@view.header,
    sequence: sequence else fail Error.damaged("the sequence number is impossibly high"),
    flags: @flags,
    root: @root,
    directory_blocks: u32.of(@directory_blocks) else fail Error.damaged("a count is wrong"),
  }

  @write_held_blocks()
  @space.save(edit header)
  blocks.flush()
  headers.write(header)
}

// Removing or shortening a file copies each directory block once at most. Earlier drivers kept no
// more room than that, so on a card that they filled, a change only has to leave what it found.
fn Transaction.leaves_enough_room(self) -> Bool {
  capacity = space.capacity_of(@view.header)
  found = capacity - @view.header.used_blocks - @view.header.directory_blocks
  capacity - @space.used - @directory_blocks >= found.clamp(0, room_to_shorten)
}

// The blocks that would still be free if every directory were copied.
spec fn spare_room(header: Header) -> Int {
  space.capacity_of(header) - header.used_blocks - header.directory_blocks
}

fn Transaction.write_held_blocks(edit self) {
  var run = List<u8>()
  for block in @view.unwritten.keys().sorted() {
    run.extend(@view.unwritten.get(block) else panic("it's one of the keys"))
    if not @view.unwritten.has(block + 1) {
      blocks.write(Int(block) + 1 - run.size / block_size, run)
      run.clear()
    }
  }

  @view.unwritten.clear()
}
