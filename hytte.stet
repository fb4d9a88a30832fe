// Three generations of driver for one disk format, so that old and new devices can share a card.

pub module

import ./device { Card }
import ./driver/directories { Directory }
import ./driver/downgrades
import ./driver/duplicates
import ./driver/files
import ./driver/indexing
import ./driver/joins
import ./driver/paths
import ./driver/splits
import ./driver/trails { Trail }
import ./failure
import ./layout/features { Flags, can_preserve, can_understand }
import ./layout/fields
import ./layout/records { Record }
import ./storage/blocks
import ./storage/headers
import ./storage/space { Space }
import ./storage/transactions { DueIndex, Transaction, is_cleared_to_write }
import ./storage/views { View }
import ./driver/indexes

// Nothing but storage/blocks.stet calls the card.
claim never uses Card except [blocks.count_on_card, blocks.read_into, blocks.write, blocks.flush]

// These cover any call that's added later. All that writes is a format or a transaction, and a
// transaction is only begun where `read_only` is checked.
claim never uses Card.write except [
  headers.format,
  Transaction.begin,
  Transaction.add_block,
  Transaction.add_blocks,
  Transaction.commit,
]

claim never uses Transaction.begin except [Volume.begin]

// Apart from the headers and the bitmap, all that's read goes through a view, which stays on the
// volume.
claim never uses Card.read except [
  headers.read_for_change,
  headers.read_for_question,
  headers.format,
  Space.load,
  View.read_block,
  View.read_blocks,
]

// A feature is only turned on when someone asks, and only turned off once nothing uses it.
claim never uses Transaction.turn_on except [Volume.enable]
claim never uses Transaction.downgrade_flags except [downgrades.downgrade]

// Indexes are built in one place. Only they may be undone, and never an edit that a caller asked
// for.
claim never uses indexes.build except [indexing.try_to_build]
claim never uses Transaction.attempt except [indexing.try_to_build]

// A directory can only be edited on a trail, since the others here have no transaction.
claim never uses Directory.open except [
  Trail.open,
  Trail.move_to,
  paths.find,
  directories.children_of,
  directories.index_of,
]

claim never uses Transaction.check_in_root except [Trail.save, paths.edit_record]

// `Directory.replace` makes a record keep its unknown fields and its revision. These are the only
// ways round it, and a rename, a downgrade and a join have claims of their own.
claim never uses Directory.remove except [Directory.replace, Volume.remove, Volume.rename]
claim never uses Directory.replace_all except [downgrades.rewrite_directory, joins.join]

// No other call may change a field that the driver doesn't know.
claim never uses Transaction.allow_change_to except [Volume.set_field]

pub type Generation = features.Generation
pub type Feature = features.Feature
pub type Access = features.Access
pub type ApplicationTag = fields.ApplicationTag
pub type Split = splits.Split
pub type SplitFile = joins.SplitFile
pub type Readiness = joins.Readiness
pub type Error = failure.Error

pub type Kind =
  | file(size: Size)
  | oversized_file  // Too large for this driver to measure or read.
  | directory

pub data Entry { name: Text, kind: Kind }

pub type IndexState = absent | stale | current

// One generation's driver for the card that's provided. It keeps nothing of the card between calls,
// so it sees other drivers' changes, flags included, and there's nothing to unmount.
pub type Volume { pub readonly generation: Generation, read_only: Bool }

// Every call claims this before each write, even one that only reads, which may rebuild an index.
spec fn Volume.may_write(self) -> Bool { not @read_only and is_cleared_to_write(@generation) }

// Puts an empty volume on a card that has none.
pub fn format(generation: Generation, with_features: [Feature] = []) fails Error uses Card {
  claim before Card.write(_, _) { headers.card_has_no_volume() }

  if not with_features.all(feature => generation.knows(feature)) { fail :unknown_feature }
  headers.format(Flags.of(with_features))
}

// Reads the two headers, and nothing else. If the card can only read one, questions go by that, and
// changes fail. With `read_only`, the driver never writes at all.
pub fn mount(generation: Generation, read_only: Bool = false) -> Volume fails Error uses Card {
  claim never uses Card.write
  claim Card.read.calls.size <= 3
  claim before Card.read(first_block, into) { first_block * 4096 + into.size <= 8192 }
  claim before Card.read(_, _) {
    every Card.read(_, both) returned answer { both.size < 8192 or answer is not :done }
  }

  claim if succeeds {
    (result.generation, result.read_only) == (generation, read_only)
  }

  claim if succeeds {
    last headers.read_for_question returned header and can_understand(generation, header.flags)
  }

  _ = headers.read_for_question(generation)
  Volume { generation, read_only }
}

// What a driver of this generation may do with the card.
pub fn access(generation: Generation) -> Access fails Error uses Card {
  claim never uses Card.write
  claim if succeeds {
    last headers.at_least_one_copy returned copies
      and headers.copy_that_counts(copies) is some(block)
      and (result is :read_write) == can_preserve(generation, headers.flags_in(block))
      and (result is :refused) == not can_understand(generation, headers.flags_in(block))
  }

  header = headers.read_for_question(generation) catch :refused { return :refused }
  header.flags.access_for(generation)
}

// The features that are turned on, of those that this driver knows.
pub fn Volume.features(self) -> List<Feature> fails Error uses Card {
  claim never uses Card.write

  view = View.open(@generation)
  Feature.all.filter(feature => view.supports(feature))
}

// Turns a feature on, which no driver does unasked. It may lock older drivers out.
pub fn Volume.enable(self, feature: Feature) fails Error uses Card {
  claim before Card.write(_, _) { @may_write() }
  claim if succeeds {
    last headers.write(header) returned _ and header.flags.has(feature)
  }

  if not @generation.knows(feature) { fail :unknown_feature }
  @commit((edit tx) => tx.turn_on(feature))
}

// Rewrites whatever keeps an older generation from writing, all or nothing, and turns those
// features off. Inline data moves to blocks, and a file that's too large is split into parts of 1
// GiB, which `join` can put together again.
pub fn Volume.downgrade(self, target: Generation) -> List<Split> fails Error uses Card {
  claim before Card.write(_, _) { @may_write() }
  claim if succeeds {
    last headers.write(header) returned _ and can_preserve(target, header.flags)
  }

  var made = List<Split>()
  @change((edit tx) => made = downgrades.downgrade(edit tx, target))
  made
}

// Given any part of a split file, replaces the parts in its directory with the whole file, all or
// nothing, and returns the file's path. It needs wide sizes to be on, and copies no data.
pub fn Volume.join(self, path: Str) -> Text fails Error uses Card {
  claim before Card.write(_, _) { @may_write() }

  if not @generation.knows(:wide_sizes) { fail :unknown_feature }
  names = paths.parse(path)
  var joined = ""
  @change((edit tx) => joined = joins.join(edit tx, names))
  joined
}

// Surveys the whole card, and gives an entry for each split file in each directory that holds any
// of its parts. They're in the order of their first parts' paths.
pub fn Volume.split_files(self) -> List<SplitFile> fails Error uses Card {
  claim never uses Card.write

  if not @generation.knows(:wide_sizes) { fail :unknown_feature }
  var view = View.open(@generation)
  joins.survey(edit view)
}

// What this driver makes of a directory's index. Asking doesn't rebuild it.
pub fn Volume.index_state(self, path: Str) -> IndexState fails Error uses Card {
  claim before Card.write(_, _) { @may_write() }

  @inspect(path, (edit view, record) => match directories.index_of(view, record) {
    :absent => IndexState.absent
    :stale(_) => :stale
    :current(_) => :current
  })
}

// Returns none if a name on the path is missing, and fails if the path leads through a file.
pub fn Volume.stat(self, path: Str) -> Kind? fails Error uses Card {
  claim before Card.write(_, _) { @may_write() }

  @inspect(path, (edit view, record) => some(kind_of(view, record))) catch :missing { none }
}

// Lists a directory in the order of its names.
pub fn Volume.list(self, path: Str) -> List<Entry> fails Error uses Card {
  claim before Card.write(_, _) { @may_write() }

  var entries = @inspect(path, (edit view, record) => {
    children = directories.children_of(edit view, record)
    children.map(child => Entry { name: child.name, kind: kind_of(view, child) })
  })

  entries.sort_by(entry => entry.name[..])
  entries
}

pub fn Volume.make_directory(self, path: Str) fails Error uses Card {
  claim before Card.write(_, _) { @may_write() }

  names = paths.parse(path)
  @change((edit tx) => paths.attach(edit tx, names, Record { kind: :directory, name: "" }))
}

// Reads a whole file. It has a limit because a file with holes can be larger than its card.
pub fn Volume.read(self, path: Str, max_bytes: Size = 1 << 30) -> List<u8> fails Error uses Card {
  claim before Card.write(_, _) { @may_write() }

  @inspect(path, (edit view, record) => {
    size = files.size_of(view, record) else fail Error.too_large
    if size > max_bytes { fail Error.over_max_bytes }
    files.read(edit view, record, 0, size)
  })
}

// Returns fewer than `count` bytes only where the file ends.
pub fn Volume.read_at(self, path: Str, offset: Size, count: Size) -> List<u8> fails Error
    uses Card {
  claim before Card.write(_, _) { @may_write() }

  @inspect(path, (edit view, record) => files.read(edit view, record, offset, count))
}

// Creates a file, or replaces its contents and keeps its fields.
pub fn Volume.write(self, path: Str, data: [u8]) fails Error uses Card {
  claim before Card.write(_, _) { @may_write() }

  @edit_record(path, create: true, (edit tx, edit record) => {
    files.resize(edit tx, edit record, 0)
    files.write(edit tx, edit record, 0, data)
  })
}

// Writes into a file that exists. A gap past its end reads as zeros, and takes no space.
pub fn Volume.write_at(self, path: Str, offset: Size, data: [u8]) fails Error uses Card {
  claim before Card.write(_, _) { @may_write() }

  @edit_record(path, (edit tx, edit record) => files.write(edit tx, edit record, offset, data))
}

// Cuts a file short, or lengthens it with zeros. Shortening works even on a full card.
pub fn Volume.resize(self, path: Str, size: Size) fails Error uses Card {
  claim before Card.write(_, _) { @may_write() }

  @edit_record(path, (edit tx, edit file) => files.resize(edit tx, edit file, size)) catch :full {
    // What's left of the file may fit in its record, but not in its directory's block.
    @edit_record(
      path,
      (edit tx, edit file) => files.resize(edit tx, edit file, size, in_place: true),
    )
  }
}

// Moves a file or a directory, with its fields. It never replaces anything.
pub fn Volume.rename(self, from: Str, to: Str) fails Error uses Card {
  claim before Card.write(_, _) { @may_write() }
  claim before paths.attach(_, _, record) { last paths.detach returned moved and moved == record }
  claim before Transaction.commit(_) { last paths.attach returned _ }

  source = paths.parse(from)
  target = paths.parse(to)
  if target.size > source.size and target[..source.size] == source { fail :invalid_path }

  @change((edit tx) => {
    record = paths.detach(edit tx, source)
    paths.attach(edit tx, target, record)
  })
}

// Copies a file, with its holes and its fields, all or nothing. It never replaces anything. A copy
// of a split file's part is an ordinary file.
pub fn Volume.copy_file(self, from: Str, to: Str) fails Error uses Card {
  claim before Card.write(_, _) { @may_write() }

  source = paths.parse(from)
  target = paths.parse(to)
  @change((edit tx) => duplicates.copy_file(edit tx, source, target))
}

// Removes a file or an empty directory. This works even on a full card.
pub fn Volume.remove(self, path: Str) fails Error uses Card {
  claim before Card.write(_, _) { @may_write() }

  names = paths.parse(path)
  @change((edit tx) => paths.remove(edit tx, names))
}

// Reads one of the application's own fields, such as a caption.
pub fn Volume.field(self, path: Str, tag: ApplicationTag) -> List<u8>? fails Error uses Card {
  claim before Card.write(_, _) { @may_write() }

  @inspect(path, (edit _, record) => record.fields.get(tag).map(value => copy value))
}

// Sets such a field, or removes it if `value` is none. A record has 768 bytes for them, and each
// takes 4 more than its value.
pub fn Volume.set_field(self, path: Str, tag: ApplicationTag, value: [u8]?) fails Error uses Card {
  claim before Card.write(_, _) { @may_write() }

  @edit_record(path, (edit tx, edit record) => {
    tx.allow_change_to(tag)
    files.set_field(edit tx, edit record, tag, value)
  })
}

fn Volume.edit_record(
  self,
  path: Str,
  create: Bool = false,
  apply: fn(edit Transaction, edit Record) fails Error,
) {
  names = paths.parse(path)
  @change((edit tx) => paths.edit_record(edit tx, names, create, apply))
}

fn Volume.inspect<T: Owned>(self, path: Str, look: fn(edit View, Record) -> T fails Error) -> T {
  claim before paths.find(view, _) {
    view.generation == @generation and can_understand(@generation, view.header.flags)
  }

  // Nothing that happens once it starts on an index changes how the call ends.
  claim Volume.begin never called
    or (last paths.find returned found
      and if found.record is none { fails :missing } else { succeeds })

  names = paths.parse(path)
  var view = View.open(@generation)
  lookup = paths.find(edit view, names)
  answer = if lookup.record is some(record) { some(look(edit view, record)) } else { none }

  // The answer stands without an index, so a card that can't take one is still readable.
  if lookup.due_index is some(due) {
    @save_index(due) catch _ {}
  }

  answer else fail Error.missing
}

fn Volume.save_index(self, due: DueIndex) {
  var tx = @begin()
  if indexing.try_to_build(edit tx, [due]) { tx.commit() }
}

// An index is only a shortcut, so a new one comes last. If keeping one up to date may be what's in
// the way, it's left to go stale.
fn Volume.change(self, apply: fn(edit Transaction) fails Error) {
  @commit((edit tx) => {
    apply(edit tx)
    indexing.build_all_due(edit tx)
  }) catch :full | :damaged(_) {
    @commit((edit tx) => {
      tx.view.ignore_indexes()
      apply(edit tx)
    })
  }
}

fn Volume.commit(self, apply: fn(edit Transaction) fails Error) {
  var tx = @begin()
  apply(edit tx)
  tx.commit()
}

fn Volume.begin(self) -> Transaction {
  claim before Transaction.begin(generation) { generation == @generation and not @read_only }
  claim if succeeds {
    not result.is_root_out and result.flags == result.view.header.flags
  }

  if @read_only { fail Error.read_only }
  Transaction.begin(@generation)
}

fn kind_of(view: View, record: Record) -> Kind {
  if record.kind is :directory { return :directory }
  if files.size_of(view, record) is some(size) { :file(size) } else { :oversized_file }
}
