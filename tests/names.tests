import hytte { Entry, Generation }
import hytte/device { Card, MemoryCard }
import ./helpers { fresh, names_in }

with Card = MemoryCard.new(1000)

test "directories nest, and another generation sees them" {
  volume = fresh(each(Generation.all))
  for path in ["påske", "/jul", "påske/2026/"] { volume.make_directory(path) }

  other = hytte.mount(each(Generation.all))
  expect names_in(other, "/") == ["jul", "påske"]
  expect other.list("påske") == [Entry { name: "2026", kind: :directory }]
  expect other.stat("") == :directory and other.stat("jul/2026") is none
  expect other.list("sommer") fails :missing
  expect other.make_directory("jul") fails :exists
  expect other.make_directory("sommer/2026") fails :missing
}

test "a name has from 1 to 255 bytes, and can't lead elsewhere" {
  volume = fresh(:first)
  volume.make_directory("x".repeat(255))
  for path in ["", "/", ".", "a/../b", "a{Char(u8(0))}", "ø".repeat(128)] {
    expect volume.make_directory(path) fails :invalid_path
  }

  expect names_in(volume, "") == ["x".repeat(255)]
}

test "a rename moves a whole directory, but not into itself or over anything" {
  volume = fresh(:first)
  for path in ["a", "a/b", "c"] { volume.make_directory(path) }
  volume.write("a/b/f", "ski")
  expect volume.rename("a", "a/b/a") fails :invalid_path
  expect volume.rename("a", "c") fails :exists
  expect volume.rename("a", "d/a") fails :missing
  expect volume.rename("a", "") fails :invalid_path

  volume.rename("a", "/a/")
  volume.rename("a", "c/d")
  expect names_in(volume, "") == ["c"] and volume.read("c/d/b/f") == "ski".bytes
}

test "only an empty directory can be removed" {
  volume = fresh(:first)
  volume.make_directory("a")
  volume.write("a/f", "")
  expect volume.remove("a") fails :not_empty
  expect volume.remove("") fails :invalid_path

  volume.remove("a/f")
  volume.remove("a")
  expect volume.remove("a") fails :missing
}
