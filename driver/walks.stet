// A visit to every directory of a volume.

import ../failure { Error }
import ../layout/records { Record }
import ../storage/views { View }
import ./directories

pub type Walk { pending: List<(Text, Record)>, visited: Set<u32> }

// The root's path is "", and any other begins with a slash.
pub data Visit { path: Text, directory: Record, children: List<Record> }

pub fn Walk.new(root: Record) -> Walk { Walk { pending: [("", root)], visited: Set() } }

// Lists the next directory. Empty ones below the root are skipped.
pub fn Walk.next(edit self, edit view: View) -> Visit? {
  (path, directory) = try @pending.pop()
  if @visited.has(directory.tree.root.block) { fail Error.damaged("a directory is in two places") }
  @visited.add(directory.tree.root.block)

  children = directories.children_of(edit view, directory)
  for child in children {
    if child.kind is :directory and child.size > 0 { @pending.push(("{path}/{child.name}", child)) }
  }

  Visit { path, directory, children }
}
