# Reviews

## 2027-01-08, at 5eb43b8
I found two bugs. Neither loses data or gives wrong bytes.

### What I tried
All of it was through tests and callers that aren't committed.
- About 50,000 random changes by all three generations, checked against a plain map and the separate reader after each one. They had copies, downgrades and joins, sizes around each height of tree up to 1 TiB, and cards from 16 blocks to 2 TiB, some working across two pages of the bitmap. Nothing differed, and no shortening or removal was refused.
- A directory of 3,000 long names, downgraded, captioned and emptied in random order. Odd names, offsets and sizes up to 2^56, and an image that was cut short or put on a larger card.
- Decay in each block of a small file, a directory, the bitmap and the headers, and an index that the card can't read.
- Times for 100,000 directories, 2,000 split films and a depth of 1,000.
- README.md's first example in another project, where two tasks on one `MemoryCard` are refused, as it says.
- I added no power cuts or forgeries to those in the tests.

### Bug 1: a file can't be written over if its last block has decayed
- **Input.** On a card of 2,000 blocks with no features, any generation writes 10,000 sevens to `a.jpg`. Flip a bit in its third block of data. Then call `write_at("a.jpg", 0, data)` with 10,000 new bytes, or with 11,000.
- **The right answer.** It succeeds, since it keeps none of the old bytes. README.md says that a decayed file can be "written over", and the same call succeeds if the decay is in the first block, the second or the block of pointers.
- **What it did.** It failed with `damaged` ("block 6 fails its checksum"). `write` does replace the file.

### Bug 2: a downgrade that doesn't fit takes quadratic time to say so
- **Input.** With every feature on, the laptop makes n directories, `album/2026-12-24 jul 000000` and so on, and writes "God jul!" to `tekst.txt` in each. The card has 3n blocks, which is a little too few. Then it calls `downgrade(:first)`.
- **The right answer.** `full`, in about the time that the same downgrade takes to succeed on a card of 4n blocks, or twice that.
- **What it did.** It said `full` after the work below. With 100,000 directories and the card in a cached file, that took 67 s, against 3 s to succeed. It takes thousands of directories in one parent, but at 50 MB/s a real card would need over three minutes for the reads of the second row.

| n | Succeeds, in memory | and reads | Says `full`, in memory | and reads |
|-|-|-|-|-|
| 5,000 | 0.1 s | 21 MiB | 0.3 s | 797 MiB |
| 20,000 | 0.3 s | 86 MiB | 2.1 s | 9.6 GiB |
| 100,000 | 1.8 s | 629 MiB | 52 s | 220 GiB |

### For the owner to decide
The documents allow each of these, but each could hurt a user.
1. **Should a decayed directory be removable?** With one bit flipped in the last block of an album of 300 photos, `list` failed with `damaged`, and so did removing a sound photo. The album is `not_empty` for good, so every downgrade that has work to do fails too, and so does `split_files`. The frame can't have that card again until it's formatted.
2. **Should sound records in such a directory stay readable?** With the bit in the second of its three blocks, the camera still read 176 photos by the index. The frame read none, even of those in the first block.
3. **Should a decayed bitmap be rebuilt?** After one flipped bit there, on a card of 2,000 blocks, files still read, but even removing one or writing an empty one failed with `damaged`.
4. **Should an index that the card can't read be passed over, as a decayed one is?** If the card fails reads of just that block, the frame reads `album/p299.jpg`, but the camera and the laptop fail with `card_failed`, even with `read_only: true`.
5. **Should a copy of a part be a part?** This is NOTES.md's open question. Moving a split film by copying all five parts and removing the originals gives no warning, and leaves files that can never be joined.
6. **Should inline data give way to an application's field in any file, as it does in a part?** A file of 512 bytes had a block and an unknown field of 300 bytes. With inline data on, a caption of 764 bytes fit on it, but failed with `record_full` on its copy.
7. **Should two films that want one name both be listed as ready?** Write `film` and downgrade, and then do both again. Both are `ready`, so README.md's loop joins one and then fails with `exists`.
8. **Should `format` overwrite a volume whose two headers have both decayed?** With one bit flipped in each, it did, as if the card were blank.
9. **Should a lookup on a write-protected card build an index that it can't save?** With a stale index of 100,000 names, each read took 4.8 ms, against 0.45 ms with `read_only: true`.

Two limits that the owner has already accepted are as README.md gives them. Removing a film of 6 MiB whose top block had decayed lost 1,539 blocks, and a split leaves out the notes from 721 bytes of name and unknown fields on.

## 2027-01-08, a second review, at 1bb4540
I found three more bugs. The first loses sound files, but only from a directory that has already decayed. None gives wrong bytes.

### What I tried
I looked where the review above didn't, through callers that aren't committed.
- **Faults and power cuts.** 600,000 random calls on cards of 40 to 120 blocks, with copies, downgrades and joins. In half of them a read, a write or a flush failed, and a failed write was lost, torn or saved anyway. 35,000 power cuts lost or tore unflushed blocks. By the separate reader, each change was whole or not made, and none that had finished was lost.
- **Forgeries.** 200,000 cards with forged bytes or pointers and right checksums, and 40 calls on each. No driver panicked or hung, but see bug 3.
- **Earlier drivers.** Those of 866499f and 7dfe835 took 40,000 turns on cards that today's driver downgraded, joined and copied on. Every answer matched that of today's driver alone.
- Blocks that the card can't read or write, changes to a decayed directory, what a nearly full card is made to write, and a volume inside a file of another, which survived a copy, a split and a join.
- I added no flags or fields from the future to those in the tests.

### Bug 1: captioning one photo in a decayed album makes 1,469 sound ones unreadable
- **Input.** On a card of 8,000 blocks with only indexes on, the camera writes "x" to each of `DCIM/IMG_00000.jpg` to `DCIM/IMG_04999.jpg`. Flip a bit in the 34th of `DCIM`'s 47 blocks. The camera and the laptop still read 4,893 photos, which is all but those in that block. Then the frame calls `set_field("DCIM/IMG_00000.jpg", 0x4000, "Jul")`.
- **The right answer.** Whether that succeeds or fails with `damaged`, the laptop still reads the 4,893. Their records and their data are sound, and by NOTES.md's rule 6 a file reads back whichever drivers have had the card.
- **What it did.** It succeeded with no warning. After that no generation read more than 3,424 photos, and the rest, such as `IMG_04999.jpg`, failed with `damaged`. The index stayed stale through every lookup. The frame's `remove` of that photo does the same, and so does its `copy_file` into a subdirectory that was made before the photos, which breaks rule 15. Question 2 above only noticed that the frame reads fewer.

### Bug 2: on a nearly full card, each small change writes about a whole index's worth
- **Input.** On a card of 3n blocks with only indexes on, the frame writes "x" to n photos in `DCIM`, named as above. It fills the card with a film, and then shortens that by 20 blocks. The laptop sets field 0x4000 to "Jul" on the first 1,000 photos.
- **The right answer.** About the 25 to 35 MiB of writes that this takes if the film is shortened by 1,000 blocks, or if the frame does it. NOTES.md says that a change just goes ahead if the index doesn't fit, and a lookup on the same card writes nothing.
- **What it did.** Every call succeeded, with the writes below, and `DCIM` still had no index. Renames wrote as much. That wears the card, and at 10 MB/s the last row would take over three minutes, where three seconds would do.

| n | Written, with 1,000 blocks to spare | With 20 |
|-|-|-|
| 5,000 | 26 MiB | 149 MiB |
| 20,000 | 27 MiB | 524 MiB |
| 70,000 | 33 MiB | 2,029 MiB |

### Bug 3: a forged pointer makes a driver ask for a block that's off the card
- **Input.** On a card of 2,000 blocks with no features, write "x" to `a`. In both headers, set the 4 bytes at offset 144, which are the root's block, to 1,000,000, and correct the checksum. Then call `list("")`.
- **The right answer.** `damaged`, with no such read. device.stet promises a provider that "the driver only asks for whole blocks that are on the card", and README.md says that bounds are checked.
- **What it did.** It asked for that block. My provider took the promise at its word and sliced a list of bytes, so the program panicked. With `MemoryCard` the call fails with `card_failed`, which blames the hardware, and which tests/damage.tests accepts.

### For the owner to decide
These go on from the nine above.

10. **Should one header that the card can't read lock everyone out?** If the card fails reads of just block 0, or just block 1, even a read-only mount fails with `card_failed`, though the other copy is sound. The second copy only helps if the card returns wrong bytes.
11. **Should one free block that the card can't write stop changes?** When it was the next to be used, `write`, `resize` and `remove` all failed with `card_failed`, and did so again on a second try, on a card that was 99% free.
12. **Should a file be removable if the card can't read its block of pointers?** Both `remove` and `write` failed with `card_failed`. They'd succeed if that block had decayed instead.
13. **Should `read_at` have a limit, as `read` does?** `read_at("film", 0, 1 << 56)`, for "all the rest" of a file with 256 TiB of holes on a card of 8 MiB, ended the program for lack of memory.

For whoever fixes the first review's bug 2: with only inline data on, that downgrade is quadratic even when it succeeds. With 20,000 directories it read 9.6 GiB, against 85 MiB with every feature on.
