import hytte { Feature, Generation, Volume }
import ../driver/paths
import ../layout/pointer { Tree }
import ../layout/records { Record }
import ../storage/views { View }

pub fn fresh(generation: Generation, features: [Feature] = []) -> Volume {
  hytte.format(:third, features)
  hytte.mount(generation)
}

pub fn names_in(volume: Volume, path: Str) -> List<Text> {
  volume.list(path).map(entry => entry.name)
}

// Bytes that differ from one seed to the next, and from one block to the next.
pub fn picture(seed: Int, size: Size) -> List<u8> {
  var bytes = List<u8>()
  while bytes.size < size {
    bytes.grow_by(min(251, size - bytes.size), u8.wrap(seed + bytes.size))
  }

  bytes
}

pub fn sevens(size: Size) -> List<u8> { List.filled(size, u8(7)) }

// The name is so long that a directory's block holds only 14.
pub fn photo(album: Str, number: Int) -> Text { "{album}/{number.zero_pad(250)}" }

pub fn make_album(volume: Volume, album: Str, count: Int) {
  volume.make_directory(album)
  for number in 0..count { volume.write(photo(album, number), "") }
}

// A directory's block holds 107 of these.
pub fn camera_photo(number: Int) -> Text { "DCIM/IMG_{number.zero_pad(5)}.jpg" }

pub fn take_photos(volume: Volume, count: Int) {
  volume.make_directory("DCIM")
  for number in 0..count { volume.write(camera_photo(number), "x") }
}

// Leaves no room for even one more block.
pub fn fill_card(volume: Volume) {
  volume.write("filler", "")
  for block in 0..1_000_000 {
    volume.write_at("filler", block * 4096, "x") catch :full { return }
  }
}

// Adds files of one block to the root until the card says that it's full.
pub fn fill_with_files(volume: Volume) {
  for number in volume.list("").size..1_000_000 {
    volume.write("filler {number}", picture(number, 4096)) catch :full { return }
  }
}

pub fn used_blocks() -> Int { View.open(:third).header.used_blocks }

pub fn record_of(path: Str) -> Record {
  var view = View.open(:third)
  paths.find(edit view, paths.parse(path)).record else panic("{path} is missing")
}

pub fn field_tree(path: Str, tag: u16) -> Tree {
  Tree.decode(record_of(path).fields.get(tag) else panic("{path} lacks the field"))
}
