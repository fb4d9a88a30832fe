# The hytte format

Numbers are unsigned and little-endian. A block is 4,096 bytes, and a checksum is CRC-32C.

## Flags
A volume has three words of feature flags. The word that a bit is in tells a driver what to do if it doesn't know that bit.

| Word | A driver that doesn't know the bit | Bit 0 | Since generation |
|-|-|-|-|
| optional | may write | directory indexes | 2 |
| needed to write | may only read | wide sizes | 2 |
| needed to read | must refuse | inline data | 3 |
