// A card that's kept in a file. A provider for a real device would look much the same.

import io
import hytte/device { Card, block_size }

pub type ImageCard { file: io.File, block_count: Size }

pub fn ImageCard.create(path: Path, block_count: Size) -> ImageCard {
  file = io.create_new(path, none)
  file.resize(block_count * block_size)
  ImageCard { file, block_count }
}

pub ImageCard is Card {
  fn block_count(self) -> Size { @block_count }

  fn read(self, first_block: Size, edit into: [u8]) -> Card.read {
    count = @file.read_at(first_block * block_size, edit into) catch _ { return :failed }
    if count == into.size { :done } else { :failed }
  }

  // `edit self` has the compiler refuse tasks that would use the card at the same time.
  fn write(edit self, first_block: Size, data: [u8]) -> Card.write {
    @file.write_at(first_block * block_size, data) catch _ { return :failed }
    :done
  }

  fn flush(self) -> Card.flush {
    @file.sync() catch _ { return :failed }
    :done
  }
}
