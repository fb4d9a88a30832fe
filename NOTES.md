# Notes

## Rules that must always hold
1. A driver never writes to a card that has a feature it can't safely preserve, and never reads one that it would misread.
2. The fields of a record that a driver doesn't know survive its edits, byte for byte. So do the header's unknown flags and spare bytes.
3. A newer driver never trusts an index after an older one has changed that directory. So every change raises the directory's revision, and nothing lowers it. This covers cards that drivers wrote, decay and power cuts included, and not forged ones.
4. Mounting is quick however full the card is, and a stale index is rebuilt only when it's used.
5. After a downgrade the older driver can write to the card, and no byte of any file is lost.
6. A file reads back as it was written, whichever drivers have had the card since.
7. Pulling the card out leaves each change either whole or not made at all.
8. Trouble in saving an index never changes the answer to a question.
9. Getting rid of something decayed never frees a block that anything else uses.
10. However full these drivers make a card, any sound file on it can be shortened or removed.
11. A join gives back, byte for byte, the very file that was split, or it changes nothing, whichever drivers have had the card since.
12. A join loses no field that an application or an unknown driver put on any part.
13. With wide sizes on and room on a sound card, a join succeeds exactly when the listing says that the file is ready.
14. A copy reads back, byte for byte, as the original did when it was copied.
15. Copying leaves the original, and every other file, as it was.
16. Of the blocks that hold a directory's records, one that's bad never hides a file that's named in another, whichever drivers have had the card.
17. A driver that can't read both headers never writes.
18. A driver never asks for a block that's off the card.

## Other rules
- A card holds from 64 KiB to 2 TiB. A file holds 2 bytes short of 4 GiB, or 256 TiB with wide sizes.
- `format` refuses a card that has an intact header, whatever its flags, and overwrites anything else. To start afresh, zero the first two blocks.
- Names are compared byte for byte, so case and Unicode form matter. A rename never replaces anything.
- A lookup may write, in order to rebuild an index. If the driver may only read, or the card is full or write-protected, it searches the directory instead, and writes no index. If the card fails while the index is rebuilt or saved, the call still answers, and the next one tries again. So only a change shows that a card has worn out, and such a card is quicker to read with `read_only: true`.
- If a directory's index doesn't fit or has decayed, or a bad block keeps it from being built, a change in that directory goes ahead, and may leave it stale. It then writes about what the first generation's would. A change builds all the new indexes for the directories that it edited, or none.
- A name that may be in either of two bad blocks is a card failure if the card couldn't read one of them.
- With one header unreadable, `access` still gives what the other's flags allow, and every change is a card failure even if those flags forbid it. If the readable header is a change behind, after a power cut, questions see the card as it was before that change.
- A file with a pointer past the volume's end can't be removed or replaced. An index with one is passed over, and never rebuilt.
- Overwriting a file needs room for the old and the new bytes at once. That goes for `write` with fewer bytes too, so use `resize` to make room.
- A card keeps as many blocks free as its directories take, and five more. If earlier drivers left it fewer than those five, a change only has to leave as many as it found. Shortening can then still fail with `full` until something is removed.
- A file that's shortened to 512 bytes or less isn't made inline if its directory would have to grow, and the card is too full for that.
- If the card fails or becomes write-protected partway through a change, the change may have been made. After any other failure, it wasn't.
- A downgrade needs a free block for each inline file, and room for the records of a split file's parts, with their notes. If it doesn't fit, it fails with `full` and changes nothing. Indexes stay on, and it holds the new ones in memory until it commits.
- A downgrade splits `film` into `film.001`, `film.002` and so on, of 1 GiB each, or `film~2.001` if a name is taken. A long name is shortened to fit. The first part keeps the fields.
- Each part gets a note of the file that it came from, and only that makes it a part. It stays one when it's renamed, moved or written to.
- A note takes none of the application's 768 bytes, used or not. If it doesn't fit in the rest, beside the unknown fields and a wide size, the file is split into ordinary files.
- A part isn't made inline if that would take any of the application's room. If an earlier driver has done so, `set_field` moves the data to a block when it needs the room.
- If these drivers split a part, its pieces belong to it alone, so the file that it came from has a part missing for good. If an earlier driver does, the first piece is still that part, and has changed.
- A part has changed once it's been resized or had bytes written, even to no effect. A `write_at` of no bytes doesn't count.
- A join puts the file in the given part's directory, under the name that it was split with, and with the first part's present fields. It reads no data and turns no feature on. The root, like any directory, is `not_a_part`.
- The first generation fails `join` and `split_files` with `unknown_feature`, before it looks at the path or the card.
- A copy has the fields that its driver doesn't know too, in order. If one of them owns blocks, the copy gets its own, and fails with `damaged` if they've decayed.
- With inline data on, a copy of 1 to 512 bytes is inline however the original is kept, unless its fields leave no room for that.
- A copy of a part is an ordinary file, so to copy a split film as one file, join it first.
- A copy to the root fails with `invalid_path`, as making a directory there does, but only once the original has been found to be a file.
- Damage is reported and not repaired, apart from one copy of the header, or an index.
- A change that never touches a decayed block goes ahead, and leaves it as it is. A rename is one, and so is a cut that keeps all that the block covers.
