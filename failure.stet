// Every way that a call of the driver can fail.

pub type Error =
  | card_failed
  | write_protected
  | damaged(what: Text)
  | not_formatted
  | already_formatted
  | unsupported_card_size
  | refused
  | full
  | read_only
  | not_a_directory
  | not_a_file
  | missing
  | exists
  | invalid_path
  | unknown_feature
  | too_large
  | over_max_bytes
  | not_empty
  | record_full
  | not_a_part
  | part_missing
  | part_changed
  | field_would_be_lost

Error is Shown {
  fn text(self) -> Text {
    match self {
      :card_failed => "the card didn't answer"
      :write_protected => "the card is write-protected"
      :damaged(what) => "the card is damaged: {what}"
      :not_formatted => "the card has no volume, or both of its headers are damaged"
      :already_formatted => "the card already has a volume"
      :unsupported_card_size => "a card has to be from 64 KiB to 2 TiB"
      :refused => "the volume has a feature that this driver can't read"
      :full => "the card is full"
      :read_only => "this driver may only read the volume"
      :not_a_directory => "the path needs a directory where there's a file"
      :not_a_file => "the path leads to a directory, and not to a file"
      :missing => "there's no such file or directory"
      :exists => "something already has that name"
      :invalid_path => "the path isn't valid for this call"
      :unknown_feature => "this driver is too old for that feature"
      :too_large => "the file is too large for this driver or this volume"
      :over_max_bytes => "the file is larger than max_bytes"
      :not_empty => "the directory isn't empty"
      :record_full => "the record has no room for that field"
      :not_a_part => "the path doesn't lead to a part of a split file"
      :part_missing => "one of the file's parts isn't in that directory"
      :part_changed => "one of the file's parts has changed since it was split"
      :field_would_be_lost => "a part other than the first has a field that would be lost"
    }
  }
}
