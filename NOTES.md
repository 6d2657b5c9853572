# Notes

## Open questions
There are none.

## Rules that always hold
### Who may see and do what
- A visitor who hasn't signed in sees no sheet.
- A member sees every sheet, with each order's size, cost and owner's name, and whether it's ready. They order pieces in their own name, and withdraw their own orders.
- What a member calls their part, their note to the steward, and the reason if it's removed, are seen only by them and the stewards.
- Only a steward opens, edits, locks, reopens, cuts or cancels a sheet, removes someone else's order, or marks pieces ready or collected. A steward may order as any member does.
- An admin is a steward who also gives out roles.

### The layout
- Pieces never overlap, cross the sheet's edge or sit closer than the cutting gap.
- A piece is the size that was ordered, and is turned only with its owner's permission.
- A piece never spans two rows, so that each row comes off the sheet in one straight cut. A piece that would only fit across two rows is refused.
- A new order never displaces an accepted one. When two members go for the same space, the first gets it, and the second is told.
- An accepted piece never moves. It leaves the sheet only if its owner withdraws it or a steward removes it with a reason, and then all of its order's pieces go.
- An order gets all of its pieces or none. A refusal gives the most that any one try fitted.
- If a refusal says that there's room for only some number, an order for that number is accepted, as long as the sheet hasn't changed.
- An order that names no space is never refused when choosing a listed space would have got it accepted.
- No piece of an order lies outside the space that was chosen for it.
- A piece is refused in a chosen space only if there's no place in that space that keeps the gap and keeps to the rows.
- A listed space can be ordered at its full size, until the sheet has its 500 pieces.
- The preview agrees with the server, as long as the sheet hasn't changed in between.

### From open to ready
- While a sheet has an order, its metal, size and cutting gap stay as they are, and its price can only go down.
- A sheet is locked only when the share that it needs has been claimed.
- Only an open sheet's layout and details can change.
- A sheet is cut only after it's locked. A sheet that's cut or canceled stays so, and no sheet is deleted.
- Pieces are marked ready only after their sheet is cut.

## Other rules that a user would notice
- Anyone who confirms an email address is a member, and a steward can disable them.
- Lengths are in millimeters, to a tenth, and money is in US dollars.
- An order costs its share of the sheet's area, rounded down to a cent. The makerspace pays for the part that nobody claims, and keeps the offcuts. The app takes no payments.
- The claimed share counts the pieces' own area, without the gaps between them.
- A piece may touch the sheet's edge. The cutting gap is kept only between pieces.
- A piece goes where it uses the least of the sheet's height, and then as near the top and the left as it can. It starts a row, joins one along its top line, or lies wholly inside one.
- In a chosen space, each piece in turn goes to the best such place inside that space, so a new row may start at the space's left edge. The space counts even if it's no longer listed, so a piece may sit away from the others.
- Pieces that may turn lie all as ordered, all turned, or each as suits it, whichever fits the most and then uses the least height. If that leaves some over, they go wherever they still fit on the sheet, or in the chosen space, either way round.
- Up to six spaces are listed, and none that's narrower than 10 mm. Each is the largest that's at least the gap from those before it, so a piece that fits in none of them may still fit on the sheet.
- An order that names no space is first tried on the whole sheet. If that falls short, all of it is tried afresh in each listed space, from A on, as if the member had chosen it, and the first that takes every piece gets it. If none does, the refusal says "on this sheet".
- Those tries use the sheet and its list as they are when the order arrives, so it may not go where its preview was. The preview, and its hint about turning, make the same tries.
- An order is for 1 to 50 pieces of one size, and a sheet holds up to 500. Lengths are from 1 to 10,000 mm, and a gap is up to 50 mm.
- An order can't be edited. Its owner withdraws it and orders again. A removal can't be undone, and nor can its reason be changed.
- An order is refused if the sheet's metal, size, gap or price has changed since the member saw it. Lowering a price lowers the cost of the orders that are already there.
- A steward who locks, reopens, cuts or cancels a sheet is stopped once if it has changed since they saw it.
- A steward can change the share needed while a sheet is open, and can reopen a locked sheet.
- A steward has to give a reason for removing an order. It stays in its owner's list, and costs nothing. So does an order on a canceled sheet.
- A member is mailed when their pieces are marked ready, their order is removed, or their sheet is canceled.
- A steward can undo Ready or Collected. A sheet moves to Past sheets when everything is collected, or it's canceled.
- The cut list offers Print and a DXF only for a sheet that's locked or cut.
