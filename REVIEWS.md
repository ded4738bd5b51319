# Reviews

## 2027-01-07, after deliveries (5fbfa7d)
**No bug found.** The cases below start from a saved Tee whose TEE-001 (S / Red) has 5 and whose
TEE-003 (M / Red) has 8.

Tried, on the built program in a terminal:
- Deliveries with a sale before the save, with a count after them, on stock that's owed or at the
  64-bit limit, and on a variant that's then merged away. Four editors booking at once each added theirs.
- Pasted lines, odd numbers and names, clicks behind the save question, and screens down to 1 by 1.
- A file that's cut short, moved away, reached through a link, rewritten by another JSON program, or
  has unknown, missing or ill-typed fields.
- Saves that meet a full disk, a failed last sync, a slow colleague's lock, or a kill before the rename.
- 160 runs of 400 random steps, with resizing. Nothing panicked, and in their 257 saves the codes,
  retirements and prices agreed with a separate check.
- 100,000 variants with 30 surcharges: a delivery took 0.2 s, a save 0.9 s, and a key on the prices
  page 0.07 s. Pasting 2,000 values took 7 s, and deleting that option from 40,000 variants took 4 s.

### For the owner to decide
Each of these was seen, and follows a rule in NOTES.md or a gap in README.md.
1. **A delivery can be lost if its save fails while somebody else changes the product.** A and B each
   enter `+12` for TEE-001. A's save meets a full disk and writes nothing, and B's, waiting its turn,
   writes 17. A is told that the deliveries "may be in the file already, so they're now counts. Save
   again", does so, and gets "Saved". The file has 17, though 29 are on the shelf. If instead a sale
   makes it 4 during A's write, A's count of 17 is dropped and marked, and 4 is saved, not 16.
   README.md said that this needs an unreadable file, but it doesn't. I forced the failure and the
   timing with strace, so it should be rare. Should the notice ask staff to check the shelf?
2. **Counting after a delivery puts the box at risk.** Enter `+12` and then `16`, and let a sale make
   the file's figure 4. The review shows "4 (count of 16 dropped)", with no word of the delivery, and
   `q` closes without asking. With `+12` alone it would be 16.
3. **A box that two people book is added twice,** giving 29. The second sees 17 → 29 on the review.
4. **Counting a merged pile counts it twice.** Merge S into M, move its stock with `a`, and count
   M / Red as 13. The variants page says 13, but the review has 8 → 18, since the 5 are added on top.
5. **A colleague's rename costs every unsaved delivery of that product.** The save is refused, and the
   only way on is to discard them and type them again. One question covers them all, and lists none.
6. **Codes are given out again,** with no warning, after an older copy is restored (TEE-007 was L / Red,
   and then XS / Red), a product is cut from the file, or its last variant is cut along with
   `codes_given`. A file that's moved before the start gives an empty catalog, and a retired variant
   that's put back by hand is on sale again.
7. **Another program's write just before the save's rename is lost.** With that rename held up, a sale
   that took TEE-003 from 8 to 7 was back at 8 after "Saved".

## 2027-01-07, a second look at the same code (2283f1a)
**Two bugs found.** The first needs a disk fault, and the second is only on the screen. Unless a case
says otherwise, it starts from a saved Tee with Size (S, M, XXL), Color (Red, Black) and a price of
20.00, whose TEE-001 has 5 and whose TEE-003 has 8.

Tried, on the built program in a terminal, where the last review didn't look:
- What staff do after a save whose last sync failed, other than saving the same thing again.
- The review's columns when a long prefix, a price change, a move and a dropped count meet.
- Two people taking one prefix, Ctrl-Z in a question with a sale before `fg`, clicks on the footer,
  pastes outside a question, and names in other scripts or with invisible characters.
- With a release build too: a hard link, a link to no file, a missing folder, a folder or pipe as the
  file, and file names that are 255 bytes long, begin with `-` or aren't UTF-8.
- Saves to a catalog of 5,000 products while a script sold another product up to 20 times a second.
- 150 runs of 300 random keys and clicks, among three editors on one file, with sales. Nothing
  panicked, and none of their 223 saves changed a code or a retired variant.
- 2,000 variants with 1,000 deliveries, exclusions and write-offs. An edit took at most 0.02 s on
  average, and an undo after the exclusions and write-offs took 0.65 s.

### Bugs
1. **"Not saved" can be said of a save that's in the file, and the editor then acts on that.** Fail the
   save's last sync, as with `strace -f -o /dev/null -e inject=fsync:error=EIO:when=2 tmp/main FILE`.
   - *Input:* on page 4, press `x` on TEE-002, and save. Then press `u` and `q`.
   - *Right:* staff are told that the save may be in the file, as they are when it has a delivery. A
     retirement can't be taken back, so they mustn't be led to think that it never happened.
   - *Seen:* `Not saved: "FILE": the system reported an error`. After `u` the review has "6 continuing,
     0 appearing, 0 retiring" and no "not saved" mark, `q` doesn't ask, and the list of products has 6
     on sale. In the file TEE-002 is retired, for good.
   - *With a new product:* make Mug at 5.00, and save with the same fault. Change the price to 6.00, and
     save. It says "Somebody else has just taken the prefix MUG. Choose another.", though nobody has.
     Enter `MUG2` and save, as told. The file now sells Mug twice, as MUG-001 at 5.00 and MUG2-001 at
     6.00, and a product can't be deleted. There should be one Mug.
   - *With a saved product,* an edit and a second save get "Somebody else has changed this product",
     and the edit has to be discarded.
2. **The review can cut names short at 80 by 24, so that variants look alike.**
   - *Input:* save a product with the prefix TSHIRT, Size (Small, Medium), Color (Heather Grey Melange),
     Material (Organic Cotton, Organic Linen) and a price of 120. Count TSHIRT-001 as 25, and save.
     Count it as 16, add a surcharge of 5 for every variant, and merge Small into Medium. Change its
     stock in the file to 24. On the review press `a`, `s`, Enter and `a`.
   - *Right:* each name can be read. NOTES.md: "A long name wraps in every list, and isn't cut short."
   - *Seen:* the Variant column is 2 characters wide, and one row fills the list. TSHIRT-001 and -002
     both read "Sm al l / He at he r Gr ey Me la ng e /" downward, and -003 and -004 are alike too. No
     arrow, page key or wheel reaches the material. It stays so after the save, until the page is left.
     At 58 columns it happens with no count and no change to the file.

### For the owner to decide
These were seen too, and are in addition to the seven above.
1. **Deleting an option can retire the whole product.** Exclude Color Red, write off its stock and save.
   Then delete Color, and press Enter at "Whose variants continue?", where Red is offered first. The
   exclusion becomes "Every variant", with no notice, and all three Black variants retire. That follows
   NOTES.md, and the review shows it. Should the menu mark a value that isn't made?
2. **Names that look the same are taken as different.** Beside Red, a pasted `Red` with a zero-width
   space is accepted, and so is that space alone, which shows as a blank name. So are both `Kırmızı`
   and `KIRMIZI`, which in Turkish differ only in case. Each gets codes of its own.
3. **Another program can undo a save.** README.md says that the other program's write may be lost, but
   it goes the other way too. The selling script read the file before a save and wrote it back after.
   The editor said "Saved" for 5 → 17, and the file had 5. Can that program take turns with the editor?
4. **A hard link to the catalog is left behind by the first save,** with no warning. The two names are
   then separate catalogs. A symbolic link is kept.
