// Times the drivers on a directory of 100,000 files, on as many directories, and on a film of 5 GiB
// in a temporary file.

import hytte { Feature }
import io
import hytte/device { Card, MemoryCard }
import ./image_card { ImageCard }

const file_count = 100_000
const film_size = 5 << 30
const chunk_size = 8 << 20

fn main() {
  with Card = MemoryCard.new(1 << 18) { time_a_large_directory() }
  with Card = MemoryCard.new(1 << 19) { time_many_directories() }

  io.with_temp_folder(folder => {
    with Card = ImageCard.create("{folder}/card.img", 1 << 29) { time_a_large_film() }
  })
}

fn time<E>(label: Str, work: fn() fails E) fails E {
  start = Clock.monotonic()
  work()
  Console.print("{label.pad_end(44)}{Clock.monotonic() - start}")
}

fn path_of(number: Int) -> Text { "DCIM/IMG_{number.zero_pad(6)}.txt" }

fn time_a_large_directory() {
  hytte.format(:third, Feature.all)
  laptop = hytte.mount(:third)
  laptop.make_directory("DCIM")
  time("write 100,000 small files", () => {
    for number in 0..file_count { laptop.write(path_of(number), "{number}") }
  })

  time("read each of them", () => {
    for number in 0..file_count { confirm(laptop.read(path_of(number)) == "{number}".bytes) }
  })

  time("list them", () => confirm(laptop.list("DCIM").size == file_count))
  time("downgrade them", () => confirm(laptop.downgrade(:first).is_empty()))
  time("add one in the frame, which has no index", () => hytte.mount(:first).write("DCIM/new", ""))
  time("mount, with the index stale", () => _ = hytte.mount(:third))
  time("first lookup, which rebuilds the index", () => confirm(laptop.stat("DCIM/new") is not none))
  time("second lookup", () => confirm(laptop.stat("DCIM/new") is not none))
  laptop.make_directory("best")
  time("copy each of them", () => {
    for number in 0..file_count { laptop.copy_file(path_of(number), "best/{number}") }
  })

  time("remove each of them", () => {
    for number in 0..file_count { laptop.remove(path_of(number)) }
  })
}

fn time_many_directories() {
  hytte.format(:third, Feature.all)
  laptop = hytte.mount(:third)
  for number in 0..file_count {
    laptop.make_directory("{number}")
    laptop.write("{number}/tekst.txt", "God jul!")
  }

  // This leaves too little room for a block for each file.
  laptop.write("film", List.filled(900 << 20, u8(7)))
  time("fail to downgrade 100,000 directories", () => {
    _ = laptop.downgrade(:first) catch :full { return }
    confirm(false)
  })

  laptop.remove("film")
  time("downgrade them, with room", () => confirm(laptop.downgrade(:first).is_empty()))
}

fn time_a_large_film() {
  time("format a card of 2 TiB", () => hytte.format(:second, [:wide_sizes]))
  camera = hytte.mount(:second)
  chunk = List.filled_by(chunk_size, at => u8(at % 251))
  camera.write("film", "")
  time("write a film of 5 GiB", () => {
    for at in 0..film_size by chunk_size { camera.write_at("film", at, chunk) }
  })

  time("read it", () => {
    for at in 0..film_size by chunk_size {
      confirm(camera.read_at("film", at, chunk_size) == chunk)
    }
  })

  camera.resize("film", 1 << 48)
  time("pad it to 256 TiB, and copy it", () => camera.copy_file("film", "kopi"))
  confirm(camera.read_at("kopi", film_size - chunk_size, chunk_size) == chunk)
  camera.remove("kopi")

  time("split it", () => _ = camera.downgrade(:first))
  confirm(hytte.mount(:first).read_at("film.000005", 0, chunk_size) == chunk)

  time("list its parts", () => confirm(camera.split_files()[0].parts.size == (1 << 18)))
  camera.enable(:wide_sizes)
  time("join them", () => confirm(camera.join("film.000005") == "/film"))
  confirm(camera.read_at("film", film_size - chunk_size, chunk_size) == chunk)
}

fn confirm(is_right: Bool) {
  if not is_right { panic("a driver gave a wrong answer") }
}
