import hytte { Feature, Generation, Volume }

pub fn fresh(generation: Generation, features: [Feature] = []) -> Volume {
  hytte.format(:third, features)
  hytte.mount(generation)
}

pub fn names_in(volume: Volume, path: Str) -> List<Text> {
  volume.list(path).map(entry => entry.name)
}
