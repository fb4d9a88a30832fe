// All of a file's bytes, in a form that can hold a file of many gigabytes if it's mostly zeros.

// A block of zeros is always left out, so that equal files compare equal.
pub data Contents { size: Int = 0, blocks: Map<Int, List<u8>> = Map() }

const zeros: List<u8> = List.filled(4096, u8(0))

pub fn Contents.of(data: [u8]) -> Contents {
  var contents = Contents {}
  contents.write(0, data)
  contents
}

pub fn Contents.read(self, offset: Int, count: Int) -> List<u8> {
  if offset >= @size { return [] }

  end = min(offset + count, @size)
  var bytes = List<u8>()
  for number in offset / 4096..end.ceil_div(4096) { bytes.extend(@blocks.get(number) else zeros) }
  bytes[offset % 4096..][..end - offset]
}

pub fn Contents.write(edit self, offset: Int, data: [u8]) {
  var done = 0
  while done < data.size {
    (number, at) = ((offset + done) / 4096, (offset + done) % 4096)
    count = min(data.size - done, 4096 - at)
    var block = @blocks.swap_remove(number) else copy zeros
    block[at..at + count].copy_from(data[done..done + count])
    if block != zeros { @blocks[number] = block }
    done += count
    @size = max(@size, offset + done)
  }
}

pub fn Contents.resize(edit self, size: Int) {
  @write(size, zeros)
  @blocks.retain((number, _) => number * 4096 < size)
  @size = size
}

// The bytes from one multiple of 1 GiB up to the next.
pub fn Contents.gigabyte(self, position: Int) -> Contents {
  var part = Contents { size: min(@size - (position << 30), 1 << 30) }
  for number, block in @blocks {
    if (number >> 18) == position { part.blocks[number % (1 << 18)] = block }
  }

  part
}
