# Notes

## Open questions
The brief is silent on these. Each has the answer that the app gives today.

- **Who pays for the part of a sheet that nobody claims?** The makerspace does, and keeps the offcuts. An order costs its share of the sheet's area, rounded down to a cent, so a member knows the cost when they order. The app takes no payments.
- **Who counts as a member?** Anyone who confirms an email address, and a steward can disable them. To go by invitation only, change share/joining.stet.
- **How strict are rows?** A piece never spans two rows, so that each row comes off the sheet in one straight cut. A piece that would only fit across two rows is refused.
- **Which units?** Millimeters, to a tenth, and US dollars. The currency is a constant in share/measures.stet.

## Rules that always hold
### Who may see and do what
- A visitor who hasn't signed in sees no sheet.
- A member sees every sheet, with each piece's size and its owner's name. They order pieces in their own name, and withdraw their own orders.
- What a member calls their part, and their note to the steward, are seen only by them and the stewards.
- Only a steward opens, edits, locks, reopens, cuts or cancels a sheet, removes someone else's order, or marks pieces ready or collected. A steward may order as any member does.
- An admin is a steward who also gives out roles.

### The layout
- Pieces never overlap, cross the sheet's edge or sit closer than the cutting gap.
- A piece is the size that was ordered, and is turned only with its owner's permission.
- A new order never displaces an accepted one. When two members go for the same space, the first gets it, and the second is told.
- An accepted piece never moves. It leaves the sheet only if its owner withdraws it or a steward removes it.
- An order gets all of its pieces or none.

### From open to ready
- Once a sheet has an order, its metal, size and cutting gap stay as they are, and its price can only go down.
- A sheet is locked only when the share that it needs has been claimed.
- Only an open sheet's layout and details can change.
- A sheet is cut only after it's locked. A sheet that's cut or canceled stays so, and no sheet is deleted.
- Pieces are marked ready only after their sheet is cut.

## Other rules that a user would notice
- The claimed share counts the pieces' own area, without the gaps between them.
- A piece may touch the sheet's edge. The cutting gap is kept only between pieces.
