# Notes

## Open questions
- **Which generation added what?** SPEC.md doesn't say. Here the second (the camera) added directory indexes and wide sizes, and the third (the laptops) added inline data.
- **What should a downgrade do with a file that's too large for the first generation?** SPEC.md says that it "rewrites whatever blocks an older one", so it splits the file into numbered parts and reports them. It doesn't refuse, and nothing joins the parts again.
- **May a new driver turn a feature on by itself?** Here it may not, since one small file from a laptop would lock the frame out. Someone has to ask for it.

## Rules that must always hold
1. A driver never writes to a card that has a feature it can't safely preserve, and never reads one that it would misread.
2. The fields of a record that a driver doesn't know survive its edits, byte for byte.
3. A newer driver never trusts an index after an older one has changed that directory.
4. Mounting is quick however full the card is, and a stale index is rebuilt only when it's used.
5. After a downgrade the older driver can write to the card, and no byte of any file is lost.
6. A file reads back as it was written, whichever drivers have had the card since.
7. Pulling the card out leaves each change either whole or not made at all.
