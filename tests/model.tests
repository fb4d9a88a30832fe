// The three generations take turns with one card, and have to agree with a plain map of paths.

import hytte { Error, Generation, Readiness, Split, SplitFile, Volume }
import random { Rng }
import hytte/device { Card }
import ../layout/features { Flags }
import ../storage/views { View }
import ./audit { Item, Part, audit }
import ./contents { Contents }
import ./future
import ./helpers { names_in, picture }
import ./test_card { TestCard }

with Card = TestCard { size: 1000 }

const max_narrow_size = (1 << 32) - 2

type Action =
  | make_directory(Text)
  | write(Text, data: List<u8>)
  | write_at(Text, offset: Size, data: List<u8>)
  | resize(Text, size: Size)
  | set_field(Text, tag: u16, value: List<u8>?)
  | rename(from: Text, to: Text)
  | copy_file(from: Text, to: Text)
  | remove(Text)

type Model {
  items: Map<Text, Item>,
  is_wide: Bool = false,
  is_inline: Bool = false,
  as_split: Map<List<u8>, Contents> = Map(),  // What each file held when it was split.
}

fn Model.may_read(self, generation: Generation) -> Bool { generation is :third or not @is_inline }

fn Model.may_write(self, generation: Generation) -> Bool {
  @may_read(generation) and (generation is not :first or not @is_wide)
}

fn Model.allows_size(self, size: Int) -> Bool { @is_wide or size <= max_narrow_size }

fn parent_of(path: Str) -> Str { path.cut_last('/').0 }

fn name_of(path: Str) -> Str { path[parent_of(path).size + 1..] }

fn Model.can_create(self, path: Str) -> Bool {
  not @items.has(path) and (@items.get(parent_of(path))?.is_directory else false)
}

fn Model.is_file(self, path: Str) -> Bool { not (@items.get(path)?.is_directory else true) }

fn Model.item(self, path: Str) -> edit Item { @items.get(path) else panic("{path} is missing") }

fn Model.mark_changed(edit self, path: Str) {
  if edit @item(path).part is some(part) { part.is_changed = true }
}

// Returns false if the action should be refused.
fn Model.apply(edit self, action: Action) -> Bool {
  match action {
    :make_directory(path) if @can_create(path) => @items[path] = Item { is_directory: true }
    :write(path, data) if @can_create(path) => @items[path] = Item { contents: Contents.of(data) }
    :write(path, data) if @is_file(path) => {
      @item(path).contents = Contents.of(data)
      @mark_changed(path)
    }
    :write_at(path, offset, data) if @is_file(path) => if not data.is_empty() {
      if not @allows_size(offset + data.size) { return false }
      @item(path).contents.write(offset, data)
      @mark_changed(path)
    }
    :resize(path, size) if @is_file(path) and @allows_size(size) => {
      @item(path).contents.resize(size)
      @mark_changed(path)
    }
    :set_field(path, tag, value) if @items.has(path) => {
      @item(path).foreign_fields.retain(field => field.0 != tag)
      if value is some(bytes) { @item(path).foreign_fields.push((tag, bytes)) }
    }
    :rename(from, to) if from == to => return @items.has(from)
    :rename(from, to) if @items.has(from) and @can_create(to) and not to.starts_with("{from}/") => {
      for path in @items.keys().filter(key => "{key}/".starts_with("{from}/")) {
        item = @items.swap_remove(path) else panic("it's one of the keys")
        @items["{to}{path[from.size..]}"] = item
      }
    }
    :copy_file(from, to) if @is_file(from) and @can_create(to) => @copy_file(from, to)
    :remove(path) if not @items.any((other, _) => other.starts_with("{path}/")) => {
      return @items.swap_remove(path) is not none
    }
    else => return false
  }

  true
}

// A copy has its original's bytes and fields, and is no part. The card may put the fields' trees
// anywhere, and the audit sees to it that they share no block.
fn Model.copy_file(edit self, from: Str, to: Str) {
  made = copy audit().get(to) else panic("{to} wasn't made")
  expect made.without_pointers() == Item { ..@item(from), part: none }.without_pointers()
  @items[to] = made
}

// Each wide file, and no other, has to become parts of 1 GiB beside it, under any names that are
// free.
fn Model.split_wide_files(edit self, splits: [Split]) {
  wide = @items.keys().filter(path => @item(path).contents.size > max_narrow_size)
  expect splits.map(split => split.path).sorted() == wide.sorted()

  for split in splits {
    whole = @items.swap_remove(split.path) else panic("it's one of the keys")
    expect split.parts.size == whole.contents.size.ceil_div(1 << 30)

    // The card may call the file anything that it calls no other.
    file = audit().get(split.parts[0])?.part?.file else panic("a part has no note")
    expect whole.part?.file != file and @items.all((_, item) => item.part?.file != file)
    @as_split[file] = whole.contents
    for position, path in split.parts {
      expect @can_create(path) and parent_of(path) == parent_of(split.path)
      part = Part { file, name: name_of(split.path), position, count: split.parts.size }
      @items[path] = Item { contents: whole.contents.gigabyte(position), part }
    }

    @item(split.parts[0]).foreign_fields = whole.foreign_fields
  }
}

// What this path's directory holds of the file that it's a part of.
fn Model.entry_for(self, path: Str) -> SplitFile? {
  part = try @item(path).part
  target = "{parent_of(path)}/{part.name}"
  parts = @items.keys()
    .filter(other => parent_of(other) == parent_of(path) and @item(other).part?.file == part.file)
    .sorted_by(other => @item(other).part?.position else panic("it's a part"))

  readiness: Readiness = if parts.size < part.count {
    :part_missing
  } else if parts.any(other => @item(other).part?.is_changed == true) {
    :part_changed
  } else if parts[1..].any(other => @item(other).foreign_fields != []) {
    :field_would_be_lost
  } else if @items.has(target) and not parts.has(target) {
    :name_taken
  } else {
    :ready
  }

  SplitFile { path: target, parts, part_count: part.count, readiness }
}

fn Model.split_files(self) -> List<SplitFile> {
  @items.keys().sorted().filter_map(path => {
    entry = try @entry_for(path)
    if entry.parts[0] == path { some(entry) } else { none }
  })
}

type Outcome = joined(Text) | refused(Error)

fn Model.join(edit self, generation: Generation, path: Str) -> Outcome {
  if generation is :first { return :refused(:unknown_feature) }
  if not @may_read(generation) { return :refused(:refused) }

  entry = @entry_for(path) else return :refused(:not_a_part)
  match entry.readiness {
    :part_missing => return :refused(:part_missing)
    :part_changed => return :refused(:part_changed)
    :field_would_be_lost => return :refused(:field_would_be_lost)
    :name_taken => return :refused(:exists)
    :ready => if not @is_wide { return :refused(:too_large) }
  }

  file = @item(path).part?.file else panic("it has an entry")
  whole = Item {
    contents: @as_split.swap_remove(file) else panic("it was split"),
    foreign_fields: @item(entry.parts[0]).foreign_fields,
  }

  @items.retain((other, _) => not entry.parts.has(other))
  @items[entry.path] = whole
  :joined(entry.path)
}

fn perform(volume: Volume, action: Action) {
  match action {
    :make_directory(path) => volume.make_directory(path)
    :write(path, data) => volume.write(path, data)
    :write_at(path, offset, data) => volume.write_at(path, offset, data)
    :resize(path, size) => volume.resize(path, size)
    :set_field(path, tag, value) => volume.set_field(path, tag, value)
    :rename(from, to) => volume.rename(from, to)
    :copy_file(from, to) => volume.copy_file(from, to)
    :remove(path) => volume.remove(path)
  }
}

fn is_accepted(volume: Volume, action: Action) -> Bool {
  perform(volume, action) catch problem {
    expect problem is not (:damaged(_) | :card_failed)
    return false
  }

  true
}

// The names are long so that directories span blocks, and few so that they often meet.
fn some_path(model: Model, edit rng: Rng) -> Text {
  if rng.below(2) == 0 and rng.choice(model.items.keys()) is some(path) and path != "" {
    return path
  }

  parent = ["", "/a", "/a", "/a/b"][rng.below(4)]
  if rng.below(12) == 0 {
    "{parent}/{["a", "b"][rng.below(2)]}"
  } else {
    long_path(parent, rng.below(24))
  }
}

fn long_path(parent: Str, number: Int) -> Text { "{parent}/{number.zero_pad(250)}" }

fn some_size(edit rng: Rng) -> Size { [0, 1, 300, 512, 513, 4096, 9000][rng.below(7)] }

// Half of these are around a part's end, or the first generation's limit.
fn some_position(edit rng: Rng) -> Size {
  if rng.below(2) == 0 { return some_size(edit rng) }
  ([1, 4, 4, 5][rng.below(4)] << 30) - [0, 1, 2, 3, 5000][rng.below(5)]
}

fn some_action(model: Model, path: Str, edit rng: Rng) -> Action {
  seed = rng.below(256)
  data = picture(seed, some_size(edit rng))
  match rng.below(16) {
    0 => :make_directory(path)
    1..=3 => :write(path, data)
    4 | 5 => :write_at(path, some_position(edit rng), data)
    6 | 7 => :resize(path, some_position(edit rng))
    8 | 9 => :set_field(path, u16(0x4000 + seed % 2), picture(seed, rng.below(380)))
    10 => :set_field(path, u16(0x4000 + seed % 2), none)
    11 => :rename(path, some_path(model, edit rng))
    12 | 13 => :copy_file(path, some_path(model, edit rng))
    else => :remove(path)
  }
}

fn expect_same_answers(volume: Volume, model: Model, path: Str) {
  item = model.items.get(path) else {
    expect (volume.stat(path) catch :not_a_directory { none }) is none
    return
  }

  if item.is_directory {
    children = model.items.keys().filter(other => other != "" and parent_of(other) == path)
    expect names_in(volume, path).map(name => "{path}/{name}") == children.sorted()
  } else {
    expect_same_bytes(volume, path, item.contents)
  }

  expect volume.field(path, 0x4000)
    == item.foreign_fields.first_where(field => field.0 == 0x4000)?.1
}

fn expect_same_bytes(volume: Volume, path: Str, expected: Contents) {
  if expected.size > max_narrow_size and volume.generation is :first {
    expect volume.stat(path) == :oversized_file
    return
  }

  expect volume.stat(path) == :file(expected.size)
  if expected.size < (1 << 20) { expect volume.read(path) == expected.read(0, expected.size) }
  for number, _ in expected.blocks {
    offset = max(number * 4096 - 1, 0)
    expect volume.read_at(path, offset, 4098) == expected.read(offset, 4098)
  }
}

// The tags are next to those that the drivers know, or at the ends of their ranges.
fn add_future_field(edit model: Model, edit rng: Rng) {
  path = copy rng.choice(model.items.keys()) else panic("there's always the root")
  tag = [u16(0x0000), 0x0003, 0x3fff, 0x8000, 0x8002, 0xffff][rng.below(6)]
  if model.item(path).foreign_fields.any(field => field.0 == tag) { return }

  future.add_field(path, tag, picture(tag, rng.below(20)))
  added = audit().get(path)?.foreign_fields.last() else panic("it was just added")
  model.item(path).foreign_fields.push(added)
}

fn change_features(edit model: Model, edit rng: Rng) {
  laptop = hytte.mount(:third)
  match rng.below(7) {
    0..=2 => {
      laptop.enable(:wide_sizes)
      model.is_wide = true
    }
    3 => {
      laptop.enable(:inline_data)
      model.is_inline = true
    }
    4 => {
      expect laptop.downgrade(:second) == []
      model.is_inline = false
    }
    else => {
      model.split_wide_files(laptop.downgrade(:first))
      (model.is_wide, model.is_inline) = (false, false)
    }
  }
}

test "three generations that share a card agree with a plain map" (seed: u32) {
  set_time_limit(120s)
  hytte.format(:second, [:directory_indexes])
  future.set_flags(Flags { optional: 0x8000_0003 })
  volumes = Generation.all.map(generation => hytte.mount(generation))
  var rng = random.new(seed), model = Model { items: audit() }

  // This leaves /a about as large as one block holds.
  var setup: List<Action> = [:make_directory("/a"), :make_directory("/a/b")]
  for number in 0..15 { setup.push(:write(long_path("/a", number), [])) }
  for action in setup {
    expect is_accepted(volumes[0], action) and model.apply(action)
  }

  for step in 1..=200 {
    if rng.below(8) == 0 { change_features(edit model, edit rng) }
    if rng.below(12) == 0 { add_future_field(edit model, edit rng) }

    path = some_path(model, edit rng)
    action = some_action(model, path, edit rng)
    writer = volumes[rng.below(3)]
    if model.may_write(writer.generation) {
      expect is_accepted(writer, action) == model.apply(action)
    } else {
      Card.reset_counts()
      expect not is_accepted(writer, action) and Card.blocks_written == 0
    }

    reader = volumes[rng.below(3)]
    Card.reset_counts()
    if model.may_read(reader.generation) {
      expect_same_answers(reader, model, some_path(model, edit rng))
    } else {
      expect reader.list("") fails :refused
    }

    expect model.may_write(reader.generation) or Card.blocks_written == 0
    if step % 20 == 0 { expect audit() == model.items }
  }

  model.split_wide_files(volumes[2].downgrade(:first))
  expect audit() == model.items
  expect View.open(:first).header.flags == Flags { optional: 0x8000_0003 }
}

// Mostly moves parts among a few names, so that they scatter, meet again and take each other's.
fn some_action_on_parts(model: Model, path: Str, edit rng: Rng) -> Action {
  film = "{["", "/a"][rng.below(2)]}/{["film", "film.001", "z"][rng.below(3)]}"
  match rng.below(13) {
    0 => some_action(model, path, edit rng)
    1 => :write(film, picture(rng.below(256), some_size(edit rng)))
    2..=4 => :write_at(film, ((1 + rng.below(5)) << 30) - 2, picture(rng.below(256), 3))
    5 => :set_field(path, 0x4000, if rng.below(3) == 0 { picture(1, 9) } else { none })
    6 => :remove(film)
    7 => :rename(path, film)
    8 | 9 => :rename(path, "{parent_of(path)}/{rng.below(99)}")
    10 => :copy_file(path, film)
    else => :rename(film, "{["", "/a"][rng.below(2)]}/{rng.below(99)}")
  }
}

test "listings and joins agree with the plain map, as parts are moved and edited" (seed: u32) {
  set_time_limit(120s)
  hytte.format(:second, [:directory_indexes])
  volumes = Generation.all.map(generation => hytte.mount(generation))
  volumes[0].make_directory("a")
  for path in ["film", "a/film"] { volumes[0].write(path, path) }
  var rng = random.new(seed), model = Model { items: audit() }

  for step in 1..=200 {
    if rng.below(3) == 0 { change_features(edit model, edit rng) }
    if rng.below(40) == 0 { add_future_field(edit model, edit rng) }

    volume = volumes[rng.below(3)]
    path = copy rng.choice(model.items.keys().filter(key => key != "")) else break
    if rng.below(4) == 0 {
      outcome = Outcome.joined(volume.join(path)) catch problem { :refused(problem) }
      expect outcome == model.join(volume.generation, path)
    } else if model.may_write(volume.generation) {
      action = some_action_on_parts(model, path, edit rng)
      expect is_accepted(volume, action) == model.apply(action)
    }

    expect volumes[2].split_files() == model.split_files()
    if step % 20 == 0 { expect audit() == model.items }
  }
}
