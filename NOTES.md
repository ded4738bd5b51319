# Notes

## Open questions about the spec
None.

## Rules that must always hold
1. Renaming or reordering options or their values never changes a stock code or a price. Nor does the order in which surcharges were entered.
2. No two variants share a code, and a retired code is never used again, even if variants are cut from a product that records its number of codes.
3. Saving never loses or invents stock, whether it's on hand or owed. Every unit stays, or is moved or written off because somebody said so.
4. A variant without an own price is saved at exactly the price of its most specific rules, plus each surcharge that matches it, once each. Nothing is saved while such a variant has no rule, those rules disagree, or its total is below 0 or too large to hold.
5. What's saved is what the review page showed.
6. A save never damages the catalog file, or overwrites what somebody else saved there.
7. No one key, however often it's repeated, both asks to save and saves, or gets past a refused save.
8. The editor never says "Not saved" of a save that's in the file.
9. A delivery changes no code, no price and no other variant's stock.
10. An entry that's refused changes nothing.
11. Deleting an option never takes a product from some variants to none.
12. Every catalog that an earlier version opened still opens.

## Other rules that a user would notice
**Codes**
- A code is the product's prefix and a number, counted from 001 in the form's order. A new variant's code is provisional until it's saved.
- Each product has a prefix of its own, of capital letters and digits. The first three of those in its name are suggested, and it's fixed once it's saved. If somebody takes it first, another is asked for.
- A combination that comes back after it retired gets a new code. So does a value that's deleted and typed again, even before a save. Undo, or removing an exclusion before the save, keeps the old code.
- A product can't be deleted, since its codes would be free again. To discontinue it, exclude every variant.

**Options**
- An option always has a value. A product with no options is one variant.
- A new name can't be blank, or differ from a sibling's only in case. Invisible characters are ignored in deciding that, but are kept in the name. The names in a file aren't checked.
- Values are added with commas between them, so a name gets a comma only by renaming.
- A new option asks which of its values the existing variants have. Exclusions, price rules and surcharges cover all of its values.
- Deleting a value, or merging it into another, removes the exclusions, price rules and surcharges that name it, and says so. The kept value keeps its own, so merging into one that isn't made can retire every variant.
- In a merge, the variant that already had the kept value keeps its code. If there was none, the merged variant carries on under its own. An own price is carried over unless the target is a saved variant or has its own price.
- Deleting an option merges its values into the one that's chosen, in the order that they're listed. A value that isn't made in any combination is marked and refused, unless nothing is made, and the selection starts on the first that is made.
- The exclusions, rules and surcharges that named the chosen value stay, without it, so rules may then tie. Two surcharges with the same values become one, with their sum, even if that's 0.00, and the notice says so. If the sum is too large to hold, the deletion is refused.
- New values are refused if they'd take the product's `next_id` in the file past 72057594037927936.
- There's no limit on size, but an edit that takes a product to more than 100,000 combinations has to be confirmed.

**Prices**
- A price is from 0 to 92233720368547758.07, with two decimal places and no currency. One that's typed with a letter, such as `2e4`, is refused. So is one that begins with `+`, with a pointer to surcharges.
- Rules disagree only where they leave a variant's price in doubt. So changing a rule settles it, and so does a more specific rule or the variant's own price. A surcharge doesn't, and nor does it price a variant that has no rule.
- A surcharge applies to every variant, to one value, or to values of several options. Its amount is typed like a price, but may begin with `+` or `-`. A second one for exactly the same values is refused as soon as they're chosen.
- The Price columns and the file have each variant's total. If that's below 0 or too large, the screen says which. Only the total matters, not a step on the way, and nothing is rounded.
- The prices page lists the surcharges after the rules, with their signs. A rule counts each variant for which it's among the most specific. A surcharge counts those that it matches and that have no own price, even if they're tied or have no rule.
- A variant's explanation gives the rule's price, and then each surcharge with what it's for. After the third, those that would make it long are given as a number and a sum.

**Stock**
- Stock is a whole number. A figure below 0 in the file is units owed, and is shown, kept, moved and written off like any other.
- A product's stock on hand has to add up within 64 bits, and so has what it owes. A file, a count, a delivery or a save that would go past either is refused.
- A variant can be stocked once it's been saved. A plain number of 0 or more is a count, and `+` followed directly by a whole number of 1 or more is a delivery. Anything else leaves the question open, with the reason.
- Each count or delivery is one step to undo. A count that confirms the file's figure isn't a change to save. A delivery is, even if it brings a count back to that figure.
- On the variants page and the review, the selected variant's explanation gives the units delivered since it was last counted or saved.
- A retiring variant's stock is all moved to one other variant of the product, or all written off. That has to be decided even if it was just counted as 0, and again if the variant comes back and retires again, or the destination is no longer made.
- A move is added to its destination's count, whichever came first. The variants page lists the figure without it, and explains the units being moved in, with those on hand and those owed apart, and the figure that will be saved. The question about stock says to leave them out of a count.

**Saving**
- `s` on the review asks whether to save, and gives the numbers continuing, appearing and retiring. Esc goes back, and another `s` does nothing. With problems to settle, `s` refuses and doesn't ask. After any refusal, saving again takes `s` and Enter.
- If only the product's stock has changed in the file, the save is refused and the review is shown again. With deliveries, that's so even if the file has the very figures that the save would write.
- The review marks each count that the file's figure replaced, even one that confirmed the old figure, unless it equals the new one. Those variants are listed first, after any that retire or have a problem, and the notice gives their number. A mark lasts until the variant is counted again, or the product is saved or closed.
- If a save fails while writing but is in the file, the notice says so, with the disk's error, and the editor carries on as after any save. If such a save, or one that's in doubt, had deliveries, the notice says to check them against the shelf.
- The heading says that a save is in doubt until another is in the file or the product is closed. Closing then asks, and reads the list of products again.
- While a save is in doubt, a taken prefix or a change to more than the stock may be that save. Staff are told to close the product and look, and aren't offered another prefix.
- If the file is out of reach, missing or damaged, the edits are kept. The notice says "Can't save now" and not "Not saved" while a save is in doubt or there's no change to save.
- Closing or Ctrl-C asks before it discards changes, but a signal or a closed terminal loses them.
- Undo goes back as far as the last time that the product was read from the file or saved, or may have been saved.

**The file**
- Once this run has read or written the file, even in a save that was refused, opening a product or saving says that it's missing if it's gone. Both work when it's back.
- `codes_given` is the number of codes that a product has given out. An older product gains it when it's next saved, which doesn't make somebody else's draft out of date.
- A product has `surcharges` only while it has some.
- The file is damaged if it's empty, two products share a prefix, two of a product's values share an id, or two of its surcharges have the same values. A message about a product names it.
- A combination that's made but has no variant in the file isn't damage. The review shows it as appearing.
- If a product fails the checks before a save, the notice says that it's a bug.

**The screen**
- A notice lasts until the next key. On the review, Enter doesn't clear it, so a bounce can't hide a refusal.
- A long name wraps in every list. From 58 by 24 upward, a table gives its names at least 12 columns. Where the other columns would leave less, or a word would be split, or a name would be taller than the list, the rows are stacked: the code, then the name, and then the figures.
- If a stacked row is taller than the list, the arrows, the page keys and the wheel move through it before they go on, and leave any notice up. An explanation is cut short if it would leave the list less than three lines.
