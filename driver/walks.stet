// A visit to every directory of a volume.

import ../failure { Error }
import ../layout/records { Record }
import ../storage/views { View }
import ./directories

pub type Walk {
  pub readonly names: List<Text> = [],  // They lead to the directory that was last listed.
  pending: List<(Size, Record)>,        // Each with the number of names that lead to it.
  visited: Set<u32> = Set(),
}

pub data Visit { directory: Record, children: List<Record> }

pub fn Walk.new(root: Record) -> Walk { Walk { pending: [(0, root)] } }

// Lists the next directory. Empty ones below the root are skipped.
pub fn Walk.next(edit self, edit view: View) -> Visit? {
  (depth, directory) = try @pending.pop()
  if @visited.has(directory.tree.root.block) { fail Error.damaged("a directory is in two places") }
  @visited.add(directory.tree.root.block)

  // The walk goes depth first, so the names that lead to the parent are still there.
  if depth > 0 {
    @names.truncate(depth - 1)
    @names.push(directory.name)
  }

  children = directories.children_of(edit view, directory)
  for child in children {
    if child.kind is :directory and child.size > 0 { @pending.push((depth + 1, child)) }
  }

  Visit { directory, children }
}

// Of the directory that was last listed. The root's is "", and any other begins with a slash.
pub fn Walk.path(self) -> Text {
  if @names.is_empty() { "" } else { "/{@names.join("/")}" }
}
