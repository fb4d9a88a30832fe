// Every way that a call of the driver can fail.

pub type Error = card_failed | write_protected | damaged(what: Text)

Error is Shown {
  fn text(self) -> Text {
    match self {
      :card_failed => "the card didn't answer"
      :write_protected => "the card is write-protected"
      :damaged(what) => "the card is damaged: {what}"
    }
  }
}
