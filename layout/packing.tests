test "records are packed into blocks, and stepped through in order" {
  all = List.filled_by(15, n => Record { kind: :file, name: n.zero_pad(250) })
  blocks = pack(all)
  expect blocks.map(packed => records_in(packed).count()) == [14, 1]

  var block = [u8(0); block_size]
  store(blocks[0], edit block)
  for at, encoded in records_in(packed_in(block)).list() {
    expect Record.decode(encoded.bytes) == all[at] and encoded.name() == all[at].name.bytes
    expect (encoded.from, encoded.to()) == (at * 275, (at + 1) * 275)
  }
}

test "a record that's cut short fails only once it's reached" {
  whole = Record { kind: :file, name: "a" }.encode()
  packed = whole + whole[..whole.size - 1]
  var cursor = records_in(packed)
  expect cursor.next()?.bytes == whole
  expect cursor.next() fails :damaged(_)
}
