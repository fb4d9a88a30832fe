// A film of five parts, for the tests of splitting and joining.

import hytte { Volume }
import ./helpers { fresh }

// It has 4 GiB and 3 bytes, nearly all holes.
pub fn write_film(volume: Volume, path: Str, ending: Str = "end") {
  volume.write(path, "start")
  volume.write_at(path, (1 << 30) - 2, "seam")
  volume.write_at(path, 1 << 32, ending)
  volume.set_field(path, 0x4000, "Jul")
}

// Returns the camera, once it has written the film to a new card, in "jul".
pub fn camera_with_film(name: Str = "film") -> Volume {
  camera = fresh(:second, [:directory_indexes, :wide_sizes])
  camera.make_directory("jul")
  write_film(camera, "jul/{name}")
  camera
}

// Returns the frame, once the camera has written the film as "jul/film" and split it.
pub fn frame_with_parts() -> Volume {
  _ = camera_with_film().downgrade(:first)
  hytte.mount(:first)
}
