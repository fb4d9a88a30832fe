// Making changes that no call of a driver would, with every checksum right.

import hytte { Error, Generation }
import ../driver/paths
import ../layout/records { Record }
import ../storage/transactions { Transaction }

// The generation has to be one that may write. The first leaves every index alone.
pub fn forge(generation: Generation, change: fn(edit Transaction) fails Error) {
  var tx = Transaction.begin(generation)
  change(edit tx)
  tx.commit()
}

pub fn forge_record(
  generation: Generation,
  path: Str,
  change: fn(edit Transaction, edit Record) fails Error,
) {
  forge(generation, (edit tx) => paths.edit_record(edit tx, paths.parse(path), false, change))
}
