# Reviews

## 2027-01-08, at 5eb43b8
I found two bugs. Neither loses data or gives wrong bytes.

### What I tried
All of it was through tests and callers that aren't committed.
- About 50,000 random changes by all three generations, checked against a plain map and the separate reader after each one. They had copies, downgrades and joins, sizes around each height of tree up to 1 TiB, and cards from 16 blocks to 2 TiB, some working across two pages of the bitmap. Nothing differed, and no shortening or removal was refused.
- A directory of 3,000 long names, downgraded, captioned and emptied in random order. Odd names, offsets and sizes up to 2^56, and an image that was cut short or put on a larger card.
- Decay in each block of a small file, a directory, the bitmap and the headers, and an index that the card can't read.
- Times for 100,000 directories, 2,000 split films and a depth of 1,000.
- README.md's first example in another project, where two tasks on one `MemoryCard` are refused, as it says.
- I added no power cuts or forgeries to those in the tests.

### Bug 1: a file can't be written over if its last block has decayed
- **Input.** On a card of 2,000 blocks with no features, any generation writes 10,000 sevens to `a.jpg`. Flip a bit in its third block of data. Then call `write_at("a.jpg", 0, data)` with 10,000 new bytes, or with 11,000.
- **The right answer.** It succeeds, since it keeps none of the old bytes. README.md says that a decayed file can be "written over", and the same call succeeds if the decay is in the first block, the second or the block of pointers.
- **What it did.** It failed with `damaged` ("block 6 fails its checksum"). `write` does replace the file.

### Bug 2: a downgrade that doesn't fit takes quadratic time to say so
- **Input.** With every feature on, the laptop makes n directories, `album/2026-12-24 jul 000000` and so on, and writes "God jul!" to `tekst.txt` in each. The card has 3n blocks, which is a little too few. Then it calls `downgrade(:first)`.
- **The right answer.** `full`, in about the time that the same downgrade takes to succeed on a card of 4n blocks, or twice that.
- **What it did.** It said `full` after the work below. With 100,000 directories and the card in a cached file, that took 67 s, against 3 s to succeed. It takes thousands of directories in one parent, but at 50 MB/s a real card would need over three minutes for the reads of the second row.

| n | Succeeds, in memory | and reads | Says `full`, in memory | and reads |
|-|-|-|-|-|
| 5,000 | 0.1 s | 21 MiB | 0.3 s | 797 MiB |
| 20,000 | 0.3 s | 86 MiB | 2.1 s | 9.6 GiB |
| 100,000 | 1.8 s | 629 MiB | 52 s | 220 GiB |

### For the owner to decide
The documents allow each of these, but each could hurt a user.
1. **Should a decayed directory be removable?** With one bit flipped in the last block of an album of 300 photos, `list` failed with `damaged`, and so did removing a sound photo. The album is `not_empty` for good, so every downgrade that has work to do fails too, and so does `split_files`. The frame can't have that card again until it's formatted.
2. **Should sound records in such a directory stay readable?** With the bit in the second of its three blocks, the camera still read 176 photos by the index. The frame read none, even of those in the first block.
3. **Should a decayed bitmap be rebuilt?** After one flipped bit there, on a card of 2,000 blocks, files still read, but even removing one or writing an empty one failed with `damaged`.
4. **Should an index that the card can't read be passed over, as a decayed one is?** If the card fails reads of just that block, the frame reads `album/p299.jpg`, but the camera and the laptop fail with `card_failed`, even with `read_only: true`.
5. **Should a copy of a part be a part?** This is NOTES.md's open question. Moving a split film by copying all five parts and removing the originals gives no warning, and leaves files that can never be joined.
6. **Should inline data give way to an application's field in any file, as it does in a part?** A file of 512 bytes had a block and an unknown field of 300 bytes. With inline data on, a caption of 764 bytes fit on it, but failed with `record_full` on its copy.
7. **Should two films that want one name both be listed as ready?** Write `film` and downgrade, and then do both again. Both are `ready`, so README.md's loop joins one and then fails with `exists`.
8. **Should `format` overwrite a volume whose two headers have both decayed?** With one bit flipped in each, it did, as if the card were blank.
9. **Should a lookup on a write-protected card build an index that it can't save?** With a stale index of 100,000 names, each read took 4.8 ms, against 0.45 ms with `read_only: true`.

Two limits that the owner has already accepted are as README.md gives them. Removing a film of 6 MiB whose top block had decayed lost 1,539 blocks, and a split leaves out the notes from 721 bytes of name and unknown fields on.
