import crc
import hytte { Feature, Generation, Volume }
import random { Rng }
import hytte/device { Card }
import ../driver/paths
import ../layout/pointer { Height, Pointer, Tree }
import ../layout/records { Record }
import ../storage/blocks { seal_at }
import ../storage/headers { Header }
import ../storage/transactions { Transaction }
import ./forgery { forge, forge_record }
import ./future
import ./helpers { fresh, make_album, names_in, photo, picture, record_of, sevens, used_blocks }
import ./test_card { TestCard }

// It's small, so that most of its blocks are in use.
fn sample_card() -> TestCard {
  var card = TestCard { size: 40 }
  with Card = edit card {
    laptop = fresh(:third, Feature.all)
    make_album(laptop, "jul", 20)
    laptop.write("note", "god jul")
    laptop.write("film", picture(1, 9000))
    laptop.write_at("film", 1 << 32, "end")
    future.add_field("film", 0x9000, "")
  }

  card
}

fn reads_correctly(volume: Volume) -> Bool {
  volume.read("note") == "god jul".bytes
    and volume.read_at("film", 0, 9000) == picture(1, 9000)
    and volume.stat(photo("jul", 19)) == :file(0)
    and volume.list("jul").size == 20
}

test "a block that decays never gives a wrong answer" {
  sample = sample_card()
  for block, _ in sample.blocks {
    var card = copy sample
    card.flip_a_bit(block)
    with Card = edit card {
      is_right = reads_correctly(hytte.mount(:third)) catch :damaged(_) {
        expect block >= 4  // Reading needs only one header, and no bitmap.
        continue
      }

      expect is_right
    }
  }
}

test "a photo whose partly filled last block has decayed is replaced, but not written into"
    with Card = TestCard { size: 2000 } {
  frame = fresh(:first)
  frame.write("a.jpg", sevens(10_000))
  Card.flip_a_bit(Pointer.load(blocks.read(record_of("a.jpg").tree.root.block, 1), 2 * 8).block)

  ones = List.filled(10_000, u8(1))
  expect frame.write_at("a.jpg", 0, ones) fails :damaged(_)
  expect frame.read_at("a.jpg", 0, 8192) == sevens(8192)

  frame.write("a.jpg", ones)
  expect frame.read("a.jpg") == ones and used_blocks() == 5
}

// The copy that counts. The card has to have just one page.
fn bitmap_block() -> Int {
  2 + Int(headers.read_for_change(:third).header.page_sides[0])
}

test "a card with a decayed bitmap is read but not changed, until it's formatted afresh"
    with Card = TestCard { size: 2000 } {
  fresh(:first).write("a", "x")
  Card.flip_a_bit(bitmap_block())

  generation = each(Generation.all)
  volume = hytte.mount(generation)
  expect volume.read("a") == "x".bytes
  expect volume.remove("a") fails :damaged(_)
  expect volume.write("b", "") fails :damaged(_)
  expect hytte.format(generation) fails :already_formatted

  blocks.write(0, blocks.zeros(2))
  hytte.format(generation)
  expect names_in(volume, "") == []
  volume.write("b", "ny")
  expect volume.read("b") == "ny".bytes
}

test "a name that could lead elsewhere isn't listed" with Card = TestCard { size: 40 } {
  volume = fresh(:first)
  name = each("..", "../x", "")
  forge(:first, (edit tx) => paths.attach(edit tx, [name], Record { kind: :file, name: "" }))
  expect volume.list("") fails :damaged("a name isn't valid")
}

test "inline data of the wrong size isn't read" with Card = TestCard { size: 40 } {
  laptop = fresh(:third, [:inline_data])
  laptop.write("note", "god jul")
  future.add_field("note", 0x0002, each("god", "god jul!"))
  expect laptop.read("note") fails :damaged("inline data has the wrong size")
}

// Each level points 512 times at one block.
fn repeating_tree(edit tx: Transaction, height: Height) -> Tree {
  var root = tx.add_block(List.filled(4096, u8(1)))
  for _ in 0..height {
    var node = blocks.zeros(1)
    for slot in 0..512 { root.store(edit node, slot * 8) }
    root = tx.add_block(node)
  }

  Tree { root, height }
}

// Four blocks make a table of 2^27 full cells.
test "a forged index can't make a lookup endless" with Card = TestCard { size: 40 } {
  camera = fresh(:second, [:directory_indexes])
  camera.write("note", "")

  forge_record(:first, "", (edit tx, edit root) => {
    count_and_bits: List<u8> = [0xff, 0xff, 0xff, 0xff, 27]
    field = concat([repeating_tree(edit tx, 3).encode(), root.revision.le_bytes(), count_and_bits])
    _ = root.fields.set(0x8001, field)
  })

  expect camera.index_state("") == :stale
  expect camera.stat("note") == :file(0)
}

// Five blocks make a file of 256 TiB with no holes.
test "a forged file can't make a copy endless" with Card = TestCard { size: 4000 } {
  camera = fresh(:second, [:wide_sizes])
  camera.write("film", "")
  camera.resize("film", 1 << 48)
  forge_record(:second, "film", (edit tx, edit film) => film.tree = repeating_tree(edit tx, 4))

  Card.reset_counts()
  expect camera.copy_file("film", "kopi") fails :full
  expect Card.blocks_written == 0
}

// Has the bitmap show a block as free, and hand it out next.
fn offer_as_free(block: Int) {
  header = headers.read_for_change(:third).header
  page = bitmap_block()
  bit = block - 4
  var bits = blocks.read(page, 1)
  bits[bit / 8] &= ~(u8(1) << (bit % 8))
  blocks.seal(edit bits)
  blocks.write(page, bits)
  headers.write(Header { ..header, search_from: u32(bit) })
}

test "a file's new bytes aren't taken for its directory's" with Card = TestCard { size: 40 } {
  frame = fresh(:first)
  for name in ["a", "b"] { frame.write(name, "") }
  offer_as_free(record_of("").tree.root.block)

  expect frame.write(each("c", "b"), [1]) fails :damaged(_)
  expect names_in(frame, "") == ["a", "b"]
}

test "a block that a change has just taken isn't freed as decayed"
    with Card = TestCard { size: 40 } {
  frame = fresh(:first)
  frame.write("a", "")
  frame.write("film", picture(1, 9000))
  offer_as_free(record_of("film").tree.root.block)

  expect frame.remove("film") fails :damaged(_)
  expect names_in(frame, "") == ["a", "film"]
}

test "bytes with a directory's own checksum don't cause a panic" with Card = TestCard { size: 40 } {
  frame = fresh(:first)
  for name in ["a", "b"] { frame.write(name, "") }
  pointer = record_of("").tree.root
  offer_as_free(pointer.block)

  var data = blocks.zeros(1)
  data[0] = each(1, 200)
  force_checksum(edit data, pointer.checksum)
  expect frame.write("b", data) fails :damaged(_)
}

// Changes a byte as a faulty driver might, so that every checksum still holds.
fn forge_a_byte(edit card: TestCard, edit rng: Rng) {
  block = if rng.below(4) == 0 { 0 } else { rng.below(card.size) }
  edit bytes = card.blocks.get(block) else return
  checksum = blocks.checksum(bytes)
  bytes[rng.below(200)] = [u8(0), 1, 0xff, u8(rng.below(40)), u8(rng.below(256))][rng.below(5)]
  if block < 4 { return blocks.seal(edit bytes) }

  force_checksum(edit bytes, checksum)
}

// Running the CRC backward finds the last four bytes that lead to any checksum.
fn force_checksum(edit bytes: [u8], checksum: u32) {
  var register = ~checksum
  for _ in 0..32 {
    register = if (register >> 31) == 1 {
      ((register ^ 0x82f63b78) << 1) | 1
    } else {
      register << 1
    }
  }

  bytes.store_le32(seal_at, register ^ ~crc.crc32c(0, bytes[..seal_at]))
  expect blocks.checksum(bytes) == checksum
}

fn try_every_call(generation: Generation) {
  volume = hytte.mount(generation) catch _ { return }
  _ = volume.downgrade(:second) catch _ { [] }
  for path in ["", "jul", "note", "film", photo("jul", 0), "jul/new"] {
    _ = volume.list(path) catch _ { [] }
    _ = volume.read_at(path, 1, 10_000) catch _ { [] }
    volume.copy_file(path, "{path}2") catch _ {}
    volume.write_at(path, 600, "x") catch _ {}
    volume.set_field(path, 0x4000, "x") catch _ {}
  }

  _ = volume.downgrade(:first) catch _ { [] }
  for path in ["note", "film", "film.001", photo("jul", 0), "jul/new"] {
    volume.resize(path, 5) catch _ {}
    volume.write(path, "x") catch _ {}
    volume.rename(path, "moved") catch _ {}
    volume.remove("moved") catch _ {}
  }
}

test "a card that breaks the format's rules never makes a driver panic" (seed: u32) {
  set_time_limit(120s)
  sample = sample_card()
  var rng = random.new(seed)
  for _ in 0..20 {
    var card = copy sample
    for _ in 0..6 { forge_a_byte(edit card, edit rng) }
    with Card = edit card {
      for generation in reverse Generation.all { try_every_call(generation) }
    }
  }
}

test "forged parts never make a listing or a join panic" (seed: u32) {
  set_time_limit(120s)
  var sample = sample_card(), rng = random.new(seed)
  root = with Card = edit sample {
    _ = hytte.mount(:third).downgrade(:first)
    hytte.mount(:third).enable(:wide_sizes)
    record_of("").tree.root
  }

  for _ in 0..20 {
    var card = copy sample
    edit bytes = card.blocks.get(root.block) else panic("it holds the parts' records")
    for _ in 0..=rng.below(2) {
      bytes[2 + rng.below(bytes.load_le16(0))] = [u8(0), 1, 3, 0xff][rng.below(4)]
    }

    force_checksum(edit bytes, root.checksum)
    with Card = edit card {
      laptop = hytte.mount(:third)
      _ = laptop.split_files() catch :damaged(_) { [] }
      for number in 1..=5 {
        _ = laptop.join("film.00{number}") catch _ { "" }
      }
    }
  }
}
