# Notes

## Open questions about the spec
- **When do two price rules disagree?** A rule is as specific as the number of options that it names. We count a disagreement only where it leaves a variant's price in doubt. So changing a rule settles it, and so does a more specific rule or the variant's own price.
- **What may be decided about stock?** We offer two things: move all of it to another variant of the product, or write it off.
- **Where does stock come from?** Staff count it in the form, once the variant has been saved and has a code.
- **Who keeps the code when two sizes merge?** The variant that already had the size that's kept. If there was none, the merged variant carries on under its own code.
- **Does a catalog hold one product or many?** Many, each with a code prefix of its own.

## Rules that must always hold
1. Renaming or reordering options or their values never changes a stock code.
2. A retired code is never used again, and no two variants share a code.
3. A variant with stock never vanishes until somebody has said what happens to that stock.
4. Saving never loses or invents stock. Every unit stays, is moved or is written off.
5. Nothing is saved while a variant has no price, or its most specific price rules disagree.
6. What's saved is what the review page showed.
7. A save never damages the catalog file, or overwrites what somebody else saved there.
