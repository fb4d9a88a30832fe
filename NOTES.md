# Notes

## Rules that must always hold
1. A driver never writes to a card unless it has read both headers and can safely preserve every feature. It never reads a card that it would misread.
2. The fields of a record that a driver doesn't know survive its edits, byte for byte. So do the header's unknown flags and spare bytes.
3. A newer driver never trusts an index after an older one has changed that directory. So every change raises the directory's revision, and nothing lowers it. This covers cards that drivers wrote, decay and power cuts included, and not forged ones.
4. Mounting is quick however full the card is. A stale index is rebuilt only when it's used, and trouble in saving one never changes the answer to a question.
5. After a downgrade the older driver can write to the card, and no byte of any file is lost.
6. A file reads back as it was written, whichever drivers have had the card since.
7. Pulling the card out leaves each change either whole or not made at all.
8. Getting rid of something decayed never frees a block that anything else uses.
9. However full these drivers make a card, any sound file on it can be shortened or removed.
10. A join gives back, byte for byte, the very file that was split, or it changes nothing, whichever drivers have had the card since. It loses no field that an application or an unknown driver put on any part.
11. With wide sizes on and room on a sound card, a join succeeds exactly when the listing says that the file is ready.
12. A copy reads back, byte for byte, as the original did when it was copied. It leaves the original, and every other file, as it was.
13. Of the blocks that hold a directory's records, one that's bad never hides a file that's named in another, whichever drivers have had the card.
14. A driver never asks for a block that's off the card.

## Other rules
**Names and files**
- Names are compared byte for byte, so case and Unicode form matter. A rename never replaces anything.
- `format` overwrites any card that has no intact header.
- If earlier drivers left a card fewer than its five spare blocks, a change only has to leave as many as it found.
- A file that's shortened to 512 bytes or less isn't made inline if its directory would have to grow, and the card is too full for that.

**Indexes**
- A lookup may write, in order to rebuild an index. If the driver may only read, or the card is full, write-protected or failing, the call still answers, and the next one tries again. So only a change shows that a card has worn out.
- If an index doesn't fit or has decayed, or a bad block keeps it from being built, a change in that directory goes ahead, and may leave it stale.
- A change builds all the new indexes for the directories that it edited, or none. A copy first tries those on the way to its original, by themselves.
- A downgrade leaves indexes on.

**Damage**
- A name that may be in either of two bad blocks is a card failure if the card couldn't read one of them.
- With one header unreadable, `access` still gives what the other's flags allow, and every change is a card failure even if those flags forbid it. If the readable header is a change behind, after a power cut, questions see the card as it was before that change.
- A decayed file or directory can be renamed, and a cut that keeps all that a decayed block covers goes ahead. Both leave the block as it is.

**Split files**
- If one of the parts' names is taken, they're called `film~2.001` and so on. A long name is shortened to fit.
- A part stays one when it's written to. It has changed once it's been resized or had bytes written, but a `write_at` of no bytes doesn't count.
- A part isn't made inline if that would take any of the application's room.
- If these drivers split a part, its pieces belong to it alone, so the file that it came from has a part missing for good. If an earlier driver does, the first piece is still that part, and has changed.
- A join puts the file in the given part's directory, under the name that it was split with, and with the first part's present fields. The root, like any directory, is `not_a_part`.
- The first generation fails `join` and `split_files` with `unknown_feature`, before it looks at the path or the card.

**Copies**
- If one of the original's fields owns blocks, the copy gets its own, and fails with `damaged` if they've decayed.
- With inline data on, a copy of 1 to 512 bytes is inline however the original is kept, unless its fields leave no room for that.
- A copy to the root fails with `invalid_path`, as making a directory there does, but only once the original has been found to be a file.
