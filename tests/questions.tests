// The calls that ask about a path, with their answers and failures as text.

import hytte { Volume }

pub type Question = stat | list | read | read_at | field | index_state

pub fn answer_to(question: Question, volume: Volume, path: Str) -> Text {
  {
    match question {
      :stat => volume.stat(path).map(kind => "{kind}") else "none"
      :list => "{volume.list(path)}"
      :read => volume.read(path).utf8_lossy()
      :read_at => volume.read_at(path, 1, 3).utf8_lossy()
      :field => volume.field(path, 0x4000).map(value => value.utf8_lossy()) else "none"
      :index_state => "{volume.index_state(path)}"
    }
  } catch problem {
    "{problem}"
  }
}
