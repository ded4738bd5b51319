# Reviews

## 2027-01-07, after deliveries (5fbfa7d)
**No bug found.** The cases below start from a saved Tee whose TEE-001 (S / Red) has 5 and whose
TEE-003 (M / Red) has 8.

Tried, on the built program in a terminal:
- Deliveries with a sale before the save, with a count after them, on stock that's owed or at the
  64-bit limit, and on a variant that's then merged away. Four editors booking at once each added theirs.
- Pasted lines, odd numbers and names, clicks behind the save question, and screens down to 1 by 1.
- A file that's cut short, moved away, reached through a link, rewritten by another JSON program, or
  has unknown, missing or ill-typed fields.
- Saves that meet a full disk, a failed last sync, a slow colleague's lock, or a kill before the rename.
- 160 runs of 400 random steps, with resizing. Nothing panicked, and in their 257 saves the codes,
  retirements and prices agreed with a separate check.
- 100,000 variants with 30 surcharges: a delivery took 0.2 s, a save 0.9 s, and a key on the prices
  page 0.07 s. Pasting 2,000 values took 7 s, and deleting that option from 40,000 variants took 4 s.

### For the owner to decide
Each of these was seen, and follows a rule in NOTES.md or a gap in README.md.
1. **A delivery can be lost if its save fails while somebody else changes the product.** A and B each
   enter `+12` for TEE-001. A's save meets a full disk and writes nothing, and B's, waiting its turn,
   writes 17. A is told that the deliveries "may be in the file already, so they're now counts. Save
   again", does so, and gets "Saved". The file has 17, though 29 are on the shelf. If instead a sale
   makes it 4 during A's write, A's count of 17 is dropped and marked, and 4 is saved, not 16.
   README.md said that this needs an unreadable file, but it doesn't. I forced the failure and the
   timing with strace, so it should be rare. Should the notice ask staff to check the shelf?
2. **Counting after a delivery puts the box at risk.** Enter `+12` and then `16`, and let a sale make
   the file's figure 4. The review shows "4 (count of 16 dropped)", with no word of the delivery, and
   `q` closes without asking. With `+12` alone it would be 16.
3. **A box that two people book is added twice,** giving 29. The second sees 17 → 29 on the review.
4. **Counting a merged pile counts it twice.** Merge S into M, move its stock with `a`, and count
   M / Red as 13. The variants page says 13, but the review has 8 → 18, since the 5 are added on top.
5. **A colleague's rename costs every unsaved delivery of that product.** The save is refused, and the
   only way on is to discard them and type them again. One question covers them all, and lists none.
6. **Codes are given out again,** with no warning, after an older copy is restored (TEE-007 was L / Red,
   and then XS / Red), a product is cut from the file, or its last variant is cut along with
   `codes_given`. A file that's moved before the start gives an empty catalog, and a retired variant
   that's put back by hand is on sale again.
7. **Another program's write just before the save's rename is lost.** With that rename held up, a sale
   that took TEE-003 from 8 to 7 was back at 8 after "Saved".
