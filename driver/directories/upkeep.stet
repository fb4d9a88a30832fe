// Keeping a directory's index and hints in step with it. driver/indexing.stet says when a new index
// is built.

part of directories

const min_indexed_blocks = 2

// Whether `renew_index` has an index to build or drop.
pub fn Directory.is_due_for_indexing(self, view: View) -> Bool {
  match @index {
    :absent => view.uses_indexes and @deserves_index()
    :stale(_) => true
    :current(_) => false
  }
}

fn Directory.deserves_index(self) -> Bool {
  @block_count >= min_indexed_blocks and @record.fields.has_room(index_tag, indexes.field_size)
}

// The card couldn't read one of the blocks that a new index has to cover.
pub data UnreadableDirectory {}

// Builds a new index if one is due, or drops a stale one that's no longer needed.
pub fn Directory.renew_index(edit self, edit tx: Transaction) {
  proved require tx.holds_every_block
  claim if old tx.holds_every_block { Card.write never called }

  if not @is_due_for_indexing(tx.view) { return }
  if not @deserves_index() { return replace(edit @index, :absent).free(edit tx) }

  var leads = List<Lead>()
  @visit_until_bad_block(edit tx.view, (block, encoded) => {
    leads.push(Lead.to(encoded.name(), block))
  }) catch :card_failed {
    fail UnreadableDirectory {}
  }

  @index.free(edit tx)
  @index = :current(indexes.build(edit tx, leads))
  @has_new_index = proof_only(true)
}

// Sets the index's field in the directory's new record. A current index stays so, a stale one stays
// stale, and one that's no longer needed is dropped.
fn Directory.save_index_in(self, edit tx: Transaction, edit record: Record) {
  if @index is :absent or not @deserves_index() {
    @index.free(edit tx)
    record.fields.remove(index_tag)
  } else if @index is :current(index) {
    field = index.field_for(record.revision)
    if not record.fields.set(index_tag, field) { panic("deserves_index found room") }
  } else if @index is :stale(tree) {
    field = indexes.stale_field(@record, tree)
    if not record.fields.set(index_tag, field) { panic("it's as long as it was") }
  }
}

// Every record that comes or goes is reported here, for the index and the hints alike.
fn Directory.note_added(edit self, edit tx: Transaction, name: [u8], block: Size) {
  @index.note_added(edit tx, name, block)
  if edit @hints is some(hints) { hints[name] = block }
}

fn Directory.note_removed(edit self, edit tx: Transaction, name: [u8], block: Size) {
  claim @contents() == (old self).contents()
  claim if old tx.holds_every_block { Card.write never called }
  claim before Card.write(_, _) { keeps_its_header() }

  @index.note_removed(edit tx, name, block)
  if edit @hints is some(hints) { _ = hints.swap_remove(name) }
}

// For an edit that moves every record.
fn Directory.forget_where_names_are(edit self) {
  if @index is :current(index) { @index = :stale(index.tree) }
  @hints = none
}
