# The hytte format

Numbers are unsigned and little-endian. A block is 4,096 bytes, and a checksum is CRC-32C.

## The header
Blocks 0 and 1 are two copies of the header. Of those with the right magic and checksum, the one with the higher sequence number counts. They're all that mounting reads. A driver that can only read one goes by that, if it's intact, and doesn't write.

| Offset | Size | Holds |
|-|-|-|
| 0 | 8 | `HYTTE-FS` |
| 8 | 8 | The sequence number, which each change raises |
| 16 | 12 | The three words of flags. A driver looks at these before anything below |
| 28 | 4 | The volume's size in blocks |
| 32 | 4 | How many blocks are in use, apart from the headers and the bitmap |
| 36 | 4 | How many of those belong to directories' trees |
| 40 | 4 | The bit of the bitmap where the search for a free block resumes |
| 44 | 4 | How many pages of the bitmap have been started. The rest count as empty |
| 48 | 80 | Spare. Every driver carries these over |
| 128 | 1,856 | The root directory's record, whose name is empty |
| 1,984 | 2,108 | A bit for each page of the bitmap, which says which of its two copies counts |
| 4,092 | 4 | The checksum of the rest |

## Flags
A volume has three words of feature flags. The word that a bit is in tells a driver what to do if it doesn't know that bit.

| Word | A driver that doesn't know the bit | Bit 0 | Since generation |
|-|-|-|-|
| optional | may write | directory indexes | 2 |
| needed to write | may only read | wide sizes | 2 |
| needed to read | must refuse | inline data | 3 |

## The bitmap
The bitmap follows the headers, and has a page for every 32,736 blocks of the volume. Page p is in block 2 + 2p or the one after it, and is 4,092 bytes of bits and then their checksum. Bit 0, the lowest of the first byte, is set if the first block after the bitmap is in use.

## Trees
The bytes of a file or a directory are kept in a tree. A *pointer* is a block's number (4 bytes) and its checksum (4), and a pointer to block 0 stands for zeros. One that leads past the volume's end is damage. A *tree* is a pointer and a height from 0 to 4 (1 byte). At height 0 it leads to a block of data, and above that to a block of 512 pointers to trees that are one lower. Whatever lies past the tree's reach, or past the size in its record, is zeros.

A driver that discards everything below a block of pointers frees that block even if it fails its checksum, but then follows none of its pointers. So the bitmap may show blocks in use that nothing leads to.

## Records
A record describes one file or directory.

| Offset | Size | Holds |
|-|-|-|
| 0 | 2 | The record's length |
| 2 | 1 | 1 for a file, 2 for a directory |
| 3 | 1 | The name's length |
| 4 | 4 | A file's size in bytes, or a directory's in blocks |
| 8 | 8 | The revision. Every driver raises it whenever it changes the contents |
| 16 | 9 | The tree that holds the contents |
| 25 | up to 255 | The name, in UTF-8. It has no `/` or NUL, and isn't `.` or `..` |
| | up to 1,536 | Fields, each of which is a tag (2 bytes), a length (2) and a value |

A driver carries over the fields that it doesn't know, unchanged and in order.

| Tag | The field |
|-|-|
| 0x0000 to 0x3FFF | belongs to the format |
| 0x4000 to 0x7FFF | belongs to an application |
| 0x8000 to 0xFFFF | belongs to the format, and its value begins with a tree. Whichever driver removes the record frees that tree, and whichever copies the record copies the tree |

A copy of a file shares no block with it. It starts with the original's revision, so a field that was made for some revision is as current, or as stale, in both.

## Directories
Each block of a directory has the total length of its records (2 bytes), and then one record or more, in no order. A new record goes in the last block, and a gap is filled from there, so an empty directory has no blocks.

## Making a change
Nothing that's in use is overwritten, so there's no journal for a driver to replay, which one that may only read couldn't do.
1. If the headers differ, flush, write the one that counts over the other, and flush.
2. Write the new blocks to free space, and each changed page of the bitmap over its idle copy. Flush.
3. Write the first header, flush, write the second, and flush.

A change has to leave as many blocks free as the directories' trees take up, and five more, so that there's always room to remove or shorten a file. Earlier drivers didn't keep the five, so a change that finds fewer only has to leave as many as it found.

## Directory indexes
A directory of two blocks or more may have a field with tag 0x8001. It holds a tree, the directory's revision when the index was last right (8 bytes), the number of names (4) and a number n (1).

The tree is a hash table of 2^n cells, searched by linear probing from the hash's low n bits. A cell has a name's XXH32 hash (4 bytes) and one more than the number of its block in the directory (4), or zeros.

The index is *stale* unless its revision equals the record's, and the directory's blocks could hold as many names as it counts. The first generation knows nothing of this. It just raises the record's revision and carries the field over, as it would any other. A change also rewrites each directory above it, so those count as changed too.

## Wide sizes
A file's size of 0xFFFFFFFF has always meant "too large for this field", so the first generation won't read such a file, though it can read the rest. The real size, of up to 2^48, is in a field with tag 0x0001 (8 bytes). A driver that doesn't know that field may not write, since it couldn't keep the two in step.

## Inline data
A file of 1 to 512 bytes may have its contents in a field with tag 0x0002, and then has no tree. A driver that doesn't know that field must refuse the volume, since it would read zeros.

## Parts
A downgrade splits a wide file into parts of 1 GiB, of which the last may be shorter. Each gets a *note*, which is a field with tag 0x0004. It needs no flag, since a driver that doesn't know the field carries it over.

| Offset | Size | Holds |
|-|-|-|
| 0 | 8 | The header's sequence number before the downgrade |
| 8 | 4 | How many files that downgrade had split before this one |
| 12 | 8 | The whole file's size |
| 20 | 4 | The part's position in the file, from 0 |
| 24 | 8 | The part's revision as the split left it |
| 32 | up to 255 | The whole file's name |

Two parts are of the same file if their notes differ only in position and revision. A part has *changed* unless it has the revision and the size that its note calls for. A note that no split could have written doesn't make a record a part.

A split replaces any note that the file had. It writes none if that would take the format's own fields, wide size included, over 768 bytes, since the other 768 are the application's.

A copy of a part has no note, so no two records are ever the same part.
