// How one part of the card refers to another.

import ../failure { Error }

pub const pointer_size = 8
pub const tree_size = pointer_size + 1
pub const max_height = 4

// A block's number, and the checksum that its bytes should have.
pub data Pointer { block: u32, checksum: u32 }

// Block 0 is a header, so it's free to mean "nothing but zeros".
pub const hole = Pointer { block: 0, checksum: 0 }

pub fn Pointer.is_hole(self) -> Bool { @block == 0 }

pub fn Pointer.load(bytes: [u8], at: Int) -> Pointer {
  require 0 <= at <= bytes.size - pointer_size

  Pointer { block: bytes.load_le32(at), checksum: bytes.load_le32(at + 4) }
}

pub fn Pointer.store(self, edit bytes: [u8], at: Int) {
  bytes.store_le32(at, @block)
  bytes.store_le32(at + 4, @checksum)
}

pub type Height = Int where 0 <= it <= max_height

// At height 0 the root is a block of data. Above that, it's a block of pointers to lower trees.
pub data Tree { root: Pointer = hole, height: Height = 0 }

// Reads the tree that `bytes` begins with.
pub fn Tree.decode(bytes: [u8]) -> Tree {
  if bytes.size < tree_size { fail Error.damaged("a tree's pointer is cut short") }
  height = Height.of(bytes[pointer_size]) else fail Error.damaged("a tree is too tall")
  Tree { root: Pointer.load(bytes, 0), height }
}

pub fn Tree.encode(self) -> List<u8> {
  var bytes = List.filled(tree_size, u8(0))
  @root.store(edit bytes, 0)
  bytes[pointer_size] = u8(@height)
  bytes
}
