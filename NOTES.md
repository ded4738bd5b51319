# Notes

## Open questions about the spec
None.

## Rules that must always hold
1. Renaming or reordering options or their values never changes a stock code.
2. A retired code is never used again, and no two variants share a code.
3. A variant with stock never vanishes until somebody has said what happens to that stock.
4. Saving never loses or invents stock, whether it's on hand or owed. Every unit stays, is moved or is written off.
5. Nothing is saved while a variant has no price, its most specific price rules disagree, or its total is below 0 or too large to hold.
6. What's saved is what the review page showed.
7. A save never damages the catalog file, or overwrites what somebody else saved there.
8. No one key, however often it's repeated, both asks to save and saves, or gets past a refused save.
9. Cutting variants from a product that records its number of codes never frees a code.
10. A variant without an own price is saved at exactly its rule's price plus each surcharge that matches it, once each, and never below 0.
11. Renaming, reordering and the order in which surcharges were entered never change a price.
12. A delivery changes no code, no price and no other variant's stock.
13. An entry that's refused changes nothing.
14. The editor never says "Not saved" of a save that's in the file.
15. Deleting an option never takes a product from some variants to none.
16. Every catalog that an earlier version opened still opens.

## Other rules that a user would notice
**Codes**
- A code is the product's prefix and a number, counted from 001 in the form's order. A new variant's code is provisional until it's saved.
- A catalog holds many products, each with a code prefix of its own.
- A prefix is capital letters and digits. It's chosen when the product is created, and is fixed once it's saved.
- A combination that comes back after it retired gets a new code. So does a value that's deleted and typed again, even before a save. Undo, or removing an exclusion before the save, keeps the old code.
- The file records how many codes each product has given out, as `codes_given`. A product whose list doesn't match it makes the file damaged, and the message names the product.
- An older file still opens, and each product gains the number when that product is next saved. Gaining it doesn't make somebody else's draft out of date.
- A product can't be deleted, since its codes would be free again. To discontinue it, exclude every variant.

**Options**
- An option always has a value. A product with no options is one variant.
- Names can't be blank, or differ from a sibling's only in case. Values are added with commas between them, so a name gets a comma only by renaming.
- Invisible formatting characters, such as a zero-width space, are ignored in deciding whether a new name is blank or repeats a sibling's. A name that's accepted keeps them, and the names in a file aren't checked (16).
- A long name wraps in every list, and isn't cut short.
- From 58 by 24 upward, a table gives its names at least 12 columns. Where the other columns would leave less, or a word would be split, or a name would be taller than the list, the rows are stacked: the code, then the name, and then the figures.
- If a stacked row is taller than the list, the arrows, the page keys and the wheel move through it before they go on, and leave any notice up. An explanation is cut short if it would leave the list less than three lines.
- A new option asks which of its values the existing variants have. Exclusions, price rules and surcharges cover all of its values.
- Deleting a value, or merging it into another, removes the exclusions, price rules and surcharges that name it, and says so. The kept value's stay as they are.
- In a merge, the variant that already had the kept value keeps its code. If there was none, the merged variant carries on under its own.
- A value can be merged into one that isn't made, even if that retires every variant.
- In a merge, an own price is carried over unless the target is a saved variant or has its own price.
- Deleting an option merges its values into the one that's chosen, in the order that they're listed. Exclusions and rules that named that value stay, without it, so they may then tie.
- There, a value that isn't made in any combination is marked "not made" and refused, and the selection starts on the first that is made. If nothing is made, any can be chosen.
- Surcharges that named the chosen value stay too, without it. Two that then apply to the same values become one, with their sum, even if that's 0.00, and the notice says so. If the sum is too large to hold, the deletion is refused.
- Each new value takes an id from the product's `next_id` in the file, which can't pass 72057594037927936. Values or an option that would take it further are refused.
- There's no limit on size, but an edit that takes a product to more than 100,000 combinations has to be confirmed.

**Prices and stock**
- A price is 0 or more, with two decimal places and no currency. The largest is 92233720368547758.07.
- A typed price with a letter in it, such as `2e4`, is refused. So is a rule's price or an own price that begins with `+`, with a pointer to surcharges.
- A rule is as specific as the number of options that it names. Rules disagree only where they leave a variant's price in doubt. So changing a rule settles it, and so does a more specific rule or the variant's own price.
- On the prices page, a rule counts each variant for which it's among the most specific. So two that agree both count it.
- Stock is a whole number. A figure below 0 in the file is units owed, and is shown and kept. A count is 0 or more.
- Staff count stock and book deliveries in the form, once the variant has been saved and has a code.
- A retiring variant's stock is either all moved to another variant of the product, or written off.
- What's owed counts as stock: the variant can't retire without a decision, a move adds the figure to its destination, and a write-off records it.
- A move is added to its destination's count, whichever came first. The variants page lists the figure without it, and the explanation gives the units being moved in, with those on hand and those owed apart, and the figure that will be saved. The question about stock gives those units, and says to leave them out of a count.
- A product's stock on hand has to add up within 64 bits, and so has what it owes. A file, a count or a delivery that goes past either is refused.
- Counting a variant as 0 and retiring it in the same save still needs a decision.
- A decision is asked for again if the variant comes back and retires again, or if the stock's destination is no longer made.

**Deliveries**
- In the question about stock, a plain number is a count, and `+` followed directly by a whole number of 1 or more is a delivery. Anything else leaves the question open, with the reason.
- A delivery adds to the figure on the screen, even if that's owed, was counted or has had other deliveries. A count replaces the figure, deliveries and all.
- On the variants page and the review, the selected variant's explanation gives the units delivered since it was last counted or saved, if any. The file has no record of them but the figure.
- Each delivery is one step to undo. It's a change to save, even if a count and a delivery together come to the file's figure.
- If the file's figure changes before the save, the deliveries are added to the new one, and the review is shown again (4). That's so even if the file now has the very figure that the save would write, as when two people each book 12. If the sum is too large to hold, the save is refused.
- A count before those deliveries is dropped and marked as usual. A delivery before a count is part of that count, and is dropped with it.
- If a save with deliveries fails while writing, and the product in the file can't then be seen to be as it was, the notice says to check them against the shelf. If the save is in doubt, each of their figures becomes a count, so that they aren't added twice.

**Surcharges**
- A surcharge applies to every variant, to one value, or to values of several options. Its amount is typed like a price, and may begin with `+` or `-`. It may be 0. There are no percentages.
- A second surcharge for exactly the same values is refused as soon as those values are chosen, whether it's added or comes from changing another.
- The rules choose a price, and every surcharge that matches is added to it, however specific the rule is. An own price is final.
- Surcharges never tie. They don't settle rules that disagree, or price a variant that no rule matches.
- A total that's below 0 or too large to hold is a problem to settle, and the screen says which. 0.00 is fine. Only the total matters, not a step on the way, and nothing is rounded or cut to fit.
- The prices page lists surcharges after the rules, each with its sign. One counts the variants that it matches and that have no own price, even those that are tied or have no rule.
- The Price columns have the total. A variant's explanation gives the rule's price, and then each surcharge with what it's for. After the third, those that would make it long are given as a number and a sum.
- The file has a product's surcharges as `surcharges`, which is left out if there are none, and each variant's price there is its total. One that doesn't fit the options, or repeats another's values, makes the file damaged.

**Saving**
- `s` on the review asks whether to save, and gives the numbers continuing, appearing and retiring. Enter saves, Esc goes back, and another `s` does nothing. With problems to settle, `s` refuses and doesn't ask.
- A refused save closes the question, so saving again takes `s` and Enter.
- If a save fails while writing, the file is read again. If it has just what was being saved, the notice says so, with the disk's error, and the editor carries on as after any save. Otherwise, if the product is as it was, it's "Not saved".
- In any other case, or if the file can't be read, the notice says that it may have been saved. That save is *in doubt*, as the heading says, until another is in the file or the product is closed. Closing asks, and reads the list of products again.
- While a save is in doubt, a change to more than the stock in the file may be that save, and so may a new product's prefix that's been taken. Staff are told to close the product and look, and aren't offered another prefix.
- If a save can't begin, because the file is out of reach, missing or damaged, it says "Can't save now" and not "Not saved" while a save is in doubt or there's no change to save (14).
- A notice lasts until the next key. On the review, Enter doesn't clear it, so a bounce can't hide a refusal.
- Only a save writes anything. Closing or Ctrl-C asks before it discards changes, but a signal or a closed terminal loses them.
- Undo goes back as far as the last time that the product was read from the file or saved, or may have been saved.
- Several people may save different products in one file. Other programs may change the `stock` figures in it. They take no lock, so a write of theirs in the instant before a save may be lost.
- If a save finds that only the product's stock has changed in the file, it keeps the edits and shows the review again. The file's figure replaces a count of that variant, and its decision is asked for again.
- The notice then says how many counts were dropped. The review marks each such variant and gives the dropped count, until it's counted again or the product is saved or closed. A count that equals the file's new figure isn't marked.
- If the stock changes again before the save, the notice's number covers all that are still marked. Marked variants are listed first, after those that retire or have a problem.
- A count that confirms the figure on the screen is a count too, so it can be dropped, and undone. It isn't a change to save.
- If anything else about the product has changed, such as a rule or a surcharge, the save is refused, and the edits have to be made again on the newer version.
- A product that the file couldn't be read with is never saved. Only a bug can make one, and the notice says so.
- Starting with no file begins a new catalog. But once this run has read or written the file, even in a save that was refused, its absence is an error. Opening a product or saving then says that the file is missing, writes nothing and keeps the edits. Both work when it's back.
- A file isn't refused merely because a combination that's made has no variant. The review shows that one as appearing.
- An empty file is treated as damaged, and not as a new catalog.
