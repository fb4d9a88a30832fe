// Three generations of driver for one disk format, so that old and new devices can share a card.

pub module

import ./device { Card }
import ./driver/directories { Directory }
import ./driver/paths
import ./failure
import ./layout/features { Flags }
import ./layout/records { Record }
import ./storage/headers
import ./storage/transactions { Transaction }
import ./storage/views { View }

pub type Generation = features.Generation
pub type Feature = features.Feature
pub type Access = features.Access
pub type Error = failure.Error

pub type Kind = file(size: Size) | directory
pub data Entry { name: Text, kind: Kind }

// One generation's driver for the card that's provided. It keeps nothing of the card between calls,
// so it sees other drivers' changes, flags included, and there's nothing to unmount.
pub type Volume { pub readonly generation: Generation, read_only: Bool }

// Puts an empty volume on a card that has none.
pub fn format(generation: Generation, with_features: [Feature] = []) fails Error uses Card {
  if not with_features.all(feature => generation.knows(feature)) { fail :unknown_feature }
  headers.format(Flags.of(with_features))
}

// Reads the two headers, and nothing else. With `read_only`, the driver never writes at all.
pub fn mount(generation: Generation, read_only: Bool = false) -> Volume fails Error uses Card {
  _ = headers.read(generation)
  Volume { generation, read_only }
}

// What a driver of this generation may do with the card.
pub fn access(generation: Generation) -> Access fails Error uses Card {
  found = headers.read(generation) catch :refused { return :refused }
  found.header.flags.access_for(generation)
}

// Returns none if nothing has that path.
pub fn Volume.stat(self, path: Str) -> Kind? fails Error uses Card {
  @inspect(path, (edit _, record) => some(kind_of(record))) catch :missing { none }
}

// Lists a directory in the order of its names.
pub fn Volume.list(self, path: Str) -> List<Entry> fails Error uses Card {
  var entries = List<Entry>()
  @inspect(path, (edit view, record) => {
    Directory.open(view, record).each_record(edit view, child => {
      // A name such as "../x" could lead a caller who copies files astray.
      if not paths.is_valid_name(child.name) { fail Error.damaged("a name isn't valid") }
      entries.push(Entry { name: child.name, kind: kind_of(child) })
    })
  })

  entries.sort_by(entry => entry.name[..])
  entries
}

pub fn Volume.make_directory(self, path: Str) fails Error uses Card {
  names = paths.parse(path)
  @change((edit tx) => paths.attach(edit tx, names, Record { kind: :directory, name: "" }))
}

fn Volume.inspect<T: Owned>(self, path: Str, look: fn(edit View, Record) -> T fails Error) -> T {
  names = paths.parse(path)
  var view = View.open(@generation)
  record = paths.find(edit view, names) else fail Error.missing
  look(edit view, record)
}

fn Volume.change(self, apply: fn(edit Transaction) fails Error) {
  if @read_only { fail Error.read_only }

  var tx = Transaction.begin(@generation)
  apply(edit tx)
  tx.commit()
}

fn kind_of(record: Record) -> Kind {
  match record.kind {
    :directory => :directory
    :file => :file(record.size)
  }
}
