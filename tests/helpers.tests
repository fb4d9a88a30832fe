import hytte { Feature, Generation, Volume }

pub fn fresh(generation: Generation, features: [Feature] = []) -> Volume {
  hytte.format(:third, features)
  hytte.mount(generation)
}

pub fn names_in(volume: Volume, path: Str) -> List<Text> {
  volume.list(path).map(entry => entry.name)
}

// Bytes that differ from one seed to the next, and from one block to the next.
pub fn picture(seed: Int, size: Size) -> List<u8> {
  var bytes = List<u8>()
  while bytes.size < size {
    bytes.grow_by(min(251, size - bytes.size), u8.wrap(seed + bytes.size))
  }

  bytes
}
