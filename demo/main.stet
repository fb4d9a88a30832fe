// A week at the cabin, with one card passed between a picture frame, a camera and a laptop.

import hytte { Generation }
import hytte/device { Card, MemoryCard }

fn main() {
  with Card = MemoryCard.new(2 << 20) {  // 8 GiB
    hytte.format(:second, [:directory_indexes])
    share_photos()
    use_new_features()
    give_the_frame_its_card_back()
  }
}

fn share_photos() {
  camera = hytte.mount(:second)
  camera.make_directory("DCIM")
  for number in 1..=500 { camera.write("DCIM/IMG_{number}.jpg", "photo {number}") }
  Console.print("The camera takes 500 photos. Their index is {camera.index_state("DCIM")}.")

  caption: hytte.ApplicationTag = 0x4000
  laptop = hytte.mount(:third)
  laptop.set_field("DCIM/IMG_7.jpg", caption, "Elg ved utedoen")

  hytte.mount(:first).rename("DCIM/IMG_7.jpg", "DCIM/elg.jpg")
  Console.print("The frame renames one. The index is {laptop.index_state("DCIM")}.")

  text = laptop.field("DCIM/elg.jpg", caption) else panic("the frame keeps every field")
  Console.print("The laptop finds it, still captioned \"{text.utf8_lossy()}\".")
  Console.print("That lookup left the index {laptop.index_state("DCIM")}.")
  print_access()
}

fn use_new_features() {
  camera = hytte.mount(:second)
  camera.enable(:wide_sizes)
  camera.write("nordlys.mp4", "")
  camera.resize("nordlys.mp4", 5 << 30)
  Console.print("The camera turns on wide sizes, for a film of 5 GiB.")
  print_access()

  laptop = hytte.mount(:third)
  laptop.enable(:inline_data)
  laptop.write("hyttebok.txt", "Takk for oss!")
  Console.print("The laptop turns on inline data, and leaves a note.")
  print_access()
}

fn give_the_frame_its_card_back() {
  for split in hytte.mount(:third).downgrade(:first) {
    Console.print("A downgrade splits {split.path} into {split.parts.size} parts.")
  }

  print_access()
  note = hytte.mount(:first).read("hyttebok.txt")
  Console.print("The frame reads the note: {note.utf8_lossy()}")
}

table device_with(generation: Generation) -> Str {
  :first  => "frame"
  :second => "camera"
  :third  => "laptop"
}

fn print_access() {
  verdicts = Generation.all.map(age => "{device_with(age)}: {hytte.access(age)}")
  Console.print("  {verdicts.join(", ")}")
}
