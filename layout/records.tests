import codec
import ./fields { Field }
import ./pointer { Pointer }

fn sample() -> List<u8> {
  fixed = "2800" + "01" + "04" + "05000000" + "0700000000000000" + "09000000" + "efbeadde" + "01"
  codec.from_hex(fixed + "62c3a574" + "3412" + "0300" + "aabbcc" + "0040" + "0000")
    else panic("hex")
}

test "a record is laid out as FORMAT.md says" {
  record = Record.decode(sample())
  expect (record.kind, record.name, record.size, record.revision) == (:file, "båt", 5, 7)
  expect record.tree == Tree { root: Pointer { block: 9, checksum: 0xdeadbeef }, height: 1 }
  expect record.fields.all
    == [Field { tag: 0x1234, value: [0xaa, 0xbb, 0xcc] }, Field { tag: 0x4000, value: [] }]
  expect record.encode() == sample()
}

test "a record that's cut short is refused" {
  expect Record.decode(sample()[..each(0..40)]) fails :damaged(_)
}

test "whatever one byte becomes, a record that's accepted is written back exactly" {
  for at in 0..sample().size {
    for byte in 0..256 {
      var bytes = sample()
      bytes[at] = u8(byte)
      record = Record.decode(bytes) catch :damaged(_) { continue }
      expect record.encode() == bytes[..length_of(bytes)]
    }
  }
}

test "a field that doesn't fit is refused, and displaces nothing" {
  var fields = Fields.new()
  expect fields.set(1, List.filled(1528, u8(1)))
  expect not fields.set(2, [9])
  expect fields.set(2, [])
  expect fields.all.map(field => field.value.size) == [1528, 0]
}

test "a revision never wraps around" {
  var record = Record { kind: :directory, name: "a", revision: u64.max_value() }
  expect record.mark_changed() fails :damaged(_)
}
