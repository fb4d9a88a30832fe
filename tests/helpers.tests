import hytte { Feature, Generation, Volume }
import ../driver/paths
import ../layout/pointer { Tree }
import ../layout/records { Record }
import ../storage/views { View }

pub fn fresh(generation: Generation, features: [Feature] = []) -> Volume {
  hytte.format(:third, features)
  hytte.mount(generation)
}

pub fn names_in(volume: Volume, path: Str) -> List<Text> {
  volume.list(path).map(entry => entry.name)
}

// Bytes that differ from one seed to the next, and from one block to the next.
pub fn picture(seed: Int, size: Size) -> List<u8> {
  var bytes = List<u8>()
  while bytes.size < size {
    bytes.grow_by(min(251, size - bytes.size), u8.wrap(seed + bytes.size))
  }

  bytes
}

pub fn sevens(size: Size) -> List<u8> { List.filled(size, u8(7)) }

// A directory's block holds only 14 photos with long names, and 107 with the camera's.
pub table Style | digits: Size | contents: Str {
  long          | 242          | ""
  camera        | 5            | "x"
}

pub fn photo_name(number: Int, style: Style = :long) -> Text {
  "IMG_{number.zero_pad(style.digits)}.jpg"
}

pub fn photo(album: Str, number: Int, style: Style = :long) -> Text {
  "{album}/{photo_name(number, style)}"
}

pub fn make_album(volume: Volume, album: Str, count: Int, style: Style = :long) {
  volume.make_directory(album)
  for number in 0..count { volume.write(photo(album, number, style), style.contents) }
}

// Calls `add` with 0, 1 and so on until the card says that it's full. Returns how many calls fit.
pub fn repeat_until_full(add: fn(Int) fails hytte.Error) -> Int {
  var count = 0
  loop {
    add(count) catch :full { return count }
    count += 1
  }
}

// Adds sevens to an empty file until not one more block fits.
pub fn fill_card(volume: Volume, path: Str = "filler") {
  volume.write(path, "")
  var size = 0
  for step in [1 << 20, 4096] {
    size += step
      * repeat_until_full(done => volume.write_at(path, size + done * step, sevens(step)))
  }
}

pub fn shorten_by_blocks(volume: Volume, path: Str, count: Int) {
  volume.resize(path, record_of(path).size - count * 4096)
}

pub fn used_blocks() -> Int { View.open(:third).header.used_blocks }

pub fn record_of(path: Str) -> Record {
  var view = View.open(:third)
  paths.find(edit view, paths.parse(path)).record else panic("{path} is missing")
}

pub fn field_tree(path: Str, tag: u16) -> Tree {
  Tree.decode(record_of(path).fields.get(tag) else panic("{path} lacks the field"))
}
