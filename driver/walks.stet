// A visit to every directory of a volume.

import ../failure { Error }
import ../layout/records { Record }
import ../storage/views { View }
import ./directories

// `names` and `path` both lead to the directory that was last listed.
pub type Walk {
  pub readonly names: List<Text> = [],
  pub readonly path: Text = "",   // The root's is "", and any other begins with a slash.
  pending: List<(Size, Record)>,  // Each with the number of names that lead to it.
  visited: Set<u32> = Set(),
}

pub data Visit { directory: Record, children: List<Record> }

pub fn Walk.new(root: Record) -> Walk { Walk { pending: [(0, root)] } }

// Lists the next directory. Empty ones below the root are skipped.
pub fn Walk.next(edit self, edit view: View) -> Visit? {
  (depth, directory) = try @pending.pop()
  if @visited.has(directory.tree.root.block) { fail Error.damaged("a directory is in two places") }
  @visited.add(directory.tree.root.block)

  if depth > 0 { @step_to(depth, directory.name) }

  children = directories.children_of(edit view, directory)
  for child in children {
    if child.kind is :directory and child.size > 0 { @pending.push((depth + 1, child)) }
  }

  Visit { directory, children }
}

// The walk goes depth first, so the names that lead to the parent are still there.
fn Walk.step_to(edit self, depth: Size, name: Str) {
  while @names.size >= depth and @names.pop() is some(left) {
    @path.truncate(@path.size - left.size - 1)
  }

  @names.push(name)
  @path.add("/{name}")
}
