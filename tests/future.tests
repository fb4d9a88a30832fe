// Stands in for a fourth generation, by writing what none of the three drivers knows.

import ../layout/features { Flags }
import ../layout/pointer { Tree }
import ../storage/headers { Header }
import ../storage/trees
import ./forgery { forge_record }
import ./helpers { picture }

pub fn set_flags(flags: Flags) {
  headers.write(Header { ..headers.read_for_change(:third).header, flags })
}

pub fn fill_spare_bytes(byte: u8) {
  var header = headers.read_for_change(:third).header
  header.spare.fill(byte)
  headers.write(header)
}

// If the tag is one that owns a tree, the field gets a tree that holds `picture(tag, tree_size)`.
pub fn add_field(path: Str, tag: u16, value: [u8], tree_size: Size = 5000) {
  forge_record(:third, path, (edit tx, edit record) => {
    var prefix = List<u8>()
    if tag >= 0x8000 {
      var tree = Tree {}
      trees.write(edit tx, edit tree, 0, picture(tag, tree_size))
      prefix = tree.encode()
    }

    if not record.fields.set(tag, prefix + value) { panic("the field doesn't fit") }
  })
}
