// The three generations take turns with one card, and have to agree with a plain map of paths.

import hytte { Generation, Volume }
import random { Rng }
import hytte/device { Card }
import ./audit { Item, audit }
import ./helpers { names_in, picture }
import ./test_card { TestCard }

with Card = TestCard { size: 600 }

type Action =
  | make_directory(Text)
  | write(Text, data: List<u8>)
  | write_at(Text, offset: Size, data: List<u8>)
  | resize(Text, size: Size)
  | set_field(Text, tag: u16, value: List<u8>)
  | rename(from: Text, to: Text)
  | remove(Text)

type Model { items: Map<Text, Item>, is_wide: Bool = false, is_inline: Bool = false }

fn Model.may_read(self, generation: Generation) -> Bool { generation is :third or not @is_inline }

fn Model.may_write(self, generation: Generation) -> Bool {
  @may_read(generation) and (generation is not :first or not @is_wide)
}

fn parent_of(path: Str) -> Str { path.cut_last('/').0 }

fn Model.can_create(self, path: Str) -> Bool {
  not @items.has(path) and (@items.get(parent_of(path))?.is_directory else false)
}

fn Model.is_file(self, path: Str) -> Bool { not (@items.get(path)?.is_directory else true) }

fn Model.item(self, path: Str) -> edit Item { @items.get(path) else panic("{path} is missing") }

// Returns false if the action should be refused.
fn Model.apply(edit self, action: Action) -> Bool {
  match action {
    :make_directory(path) if @can_create(path) => @items[path] = Item { is_directory: true }
    :write(path, data) if @can_create(path) => @items[path] = Item { contents: data }
    :write(path, data) if @is_file(path) => @item(path).contents = data
    :write_at(path, offset, data) if @is_file(path) => if not data.is_empty() {
      @item(path).contents.grow_to(offset + data.size, 0)
      @item(path).contents[offset..offset + data.size].copy_from(data)
    }
    :resize(path, size) if @is_file(path) => {
      @item(path).contents.truncate(size)
      @item(path).contents.grow_to(size, 0)
    }
    :set_field(path, tag, value) if @items.has(path) => {
      @item(path).foreign_fields.retain(field => field.0 != tag)
      @item(path).foreign_fields.push((tag, value))
    }
    :rename(from, to) if from == to => return @items.has(from)
    :rename(from, to) if @items.has(from) and @can_create(to) and not to.starts_with("{from}/") => {
      for path in @items.keys().filter(key => "{key}/".starts_with("{from}/")) {
        item = @items.swap_remove(path) else panic("it's one of the keys")
        @items["{to}{path[from.size..]}"] = item
      }
    }
    :remove(path) if not @items.any((other, _) => other.starts_with("{path}/")) => {
      return @items.swap_remove(path) is not none
    }
    else => return false
  }

  true
}

fn perform(volume: Volume, action: Action) {
  match action {
    :make_directory(path) => volume.make_directory(path)
    :write(path, data) => volume.write(path, data)
    :write_at(path, offset, data) => volume.write_at(path, offset, data)
    :resize(path, size) => volume.resize(path, size)
    :set_field(path, tag, value) => volume.set_field(path, tag, value)
    :rename(from, to) => volume.rename(from, to)
    :remove(path) => volume.remove(path)
  }
}

fn is_accepted(volume: Volume, action: Action) -> Bool {
  perform(volume, action) catch problem {
    expect problem is not (:damaged(_) | :card_failed)
    return false
  }

  true
}

// The names are long so that directories span blocks, and few so that they often meet.
fn some_path(edit rng: Rng) -> Text {
  parent = ["", "/a", "/a", "/a/b"][rng.below(4)]
  if rng.below(12) == 0 {
    "{parent}/{["a", "b"][rng.below(2)]}"
  } else {
    long_path(parent, rng.below(24))
  }
}

fn long_path(parent: Str, number: Int) -> Text { "{parent}/{number.zero_pad(250)}" }

fn some_size(edit rng: Rng) -> Size { [0, 1, 300, 512, 513, 4096, 9000][rng.below(7)] }

fn some_action(edit rng: Rng) -> Action {
  path = some_path(edit rng)
  seed = rng.below(256)
  data = picture(seed, some_size(edit rng))
  match rng.below(10) {
    0 => :make_directory(path)
    1..=3 => :write(path, data)
    4 => :write_at(path, some_size(edit rng), data)
    5 => :resize(path, some_size(edit rng))
    6 => :set_field(path, u16(0x4000 + seed % 2), picture(seed, rng.below(380)))
    7 => :rename(path, some_path(edit rng))
    else => :remove(path)
  }
}

fn expect_same_answers(volume: Volume, model: Model, path: Str) {
  item = model.items.get(path) else {
    expect (volume.stat(path) catch :not_a_directory { none }) is none
    return
  }

  if item.is_directory {
    children = model.items.keys().filter(other => other != "" and parent_of(other) == path)
    expect names_in(volume, path).map(name => "{path}/{name}") == children.sorted()
  } else {
    expect volume.read(path) == item.contents
  }
}

fn change_features(edit model: Model, edit rng: Rng) {
  laptop = hytte.mount(:third)
  match rng.below(5) {
    0 => {
      laptop.enable(:wide_sizes)
      model.is_wide = true
    }
    1 => {
      laptop.enable(:inline_data)
      model.is_inline = true
    }
    2 => {
      expect laptop.downgrade(:second) == []
      model.is_inline = false
    }
    else => {
      expect laptop.downgrade(:first) == []
      (model.is_wide, model.is_inline) = (false, false)
    }
  }
}

test "three generations that share a card agree with a plain map" (seed: u32) {
  set_time_limit(120s)
  hytte.format(:second, [:directory_indexes])
  volumes = Generation.all.map(generation => hytte.mount(generation))
  var rng = random.new(seed), model = Model { items: audit() }

  // This leaves /a about as large as one block holds.
  var setup: List<Action> = [:make_directory("/a"), :make_directory("/a/b")]
  for number in 0..15 { setup.push(:write(long_path("/a", number), [])) }
  for action in setup {
    expect is_accepted(volumes[0], action) and model.apply(action)
  }

  for step in 1..=200 {
    if rng.below(8) == 0 { change_features(edit model, edit rng) }

    action = some_action(edit rng)
    writer = volumes[rng.below(3)]
    if model.may_write(writer.generation) {
      expect is_accepted(writer, action) == model.apply(action)
    } else {
      Card.reset_counts()
      expect not is_accepted(writer, action) and Card.blocks_written == 0
    }

    reader = volumes[rng.below(3)]
    Card.reset_counts()
    if model.may_read(reader.generation) {
      expect_same_answers(reader, model, some_path(edit rng))
    } else {
      expect reader.list("") fails :refused
    }

    expect model.may_write(reader.generation) or Card.blocks_written == 0
    if step % 20 == 0 { expect audit() == model.items }
  }
}
