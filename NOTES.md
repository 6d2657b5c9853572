# Notes

## Open questions
There are none about the spec. README.md's "Known limits" has what the owner may want changed.

## Rules that always hold
### Who may see and do what
- A visitor who hasn't signed in sees no sheet. A member sees every sheet, with each order's size, cost and owner's name, and whether it's ready.
- Only its owner and the stewards see a part's name, its note, the reason for a removal, or an order that's still waiting.
- A member who isn't a steward never learns another's email address, or that they're disabled.
- Members order, wait and withdraw only in their own name, and so do stewards.
- Only a steward opens, edits, locks, reopens, cuts or cancels a sheet, removes someone else's order, or marks pieces ready or collected. An admin is a steward who also gives out roles.

### The layout
- Pieces never overlap, cross the sheet's edge or sit closer than the cutting gap.
- A piece is the size that was ordered, and is turned only with its owner's permission for that part.
- A piece never spans two rows, so that each row comes off the sheet in one straight cut.
- An accepted piece never moves, and a new order never displaces it. When two members go for the same space, the first gets it, and the second is told.
- An order gets all of its pieces or none. They leave the sheet all together, and only if its owner withdraws it or a steward removes it with a reason.
- Removing all of a member's orders from a sheet takes all of them or none, and takes nobody else's, nor theirs on another sheet or a waiting list.
- An order for a chosen space lies wholly inside it, and a piece is refused there only if no place in it keeps the gap and keeps to the rows. An order that names no space is never refused when choosing a listed space would have got it accepted.
- Until the sheet changes, what a member is told holds. The server does what the preview said, a listed space can be ordered at its full size unless the sheet has its 500 pieces, and the number that a refusal gives is accepted.

### The order form
- A change to the sheet never turns a request to wait into an order, or the reverse.
- A limit that a member has typed stays through any change to the other fields or the sheet, even while it's out of view. The next order starts afresh.
- After Back or a reload, each field is as its member left it, or as on an empty form.

### Waiting for room
- Nothing joins a waiting list by itself, and a waiting order is never edited. It counts toward no sheet.
- A waiting order is never lost. It leaves the list only if it's placed, its owner withdraws it, or a steward removes it with a reason.
- It's placed at most once, whole, on an open sheet of its metal, for no more than its limit, fee included, and never while its owner is disabled. It's then an order like any other, and never returns to the list.
- Freed room, or a new sheet, never goes to a later order while an earlier waiting one could have been placed there in its turn. That holds through a crash too.

### What an order costs
- An order costs its area's share of the sheet's price, rounded down to a cent, plus the sheet's cutting fee once for each piece. Every screen gives that same amount. The fee never counts toward the claimed share.
- An order that's removed, waiting or on a canceled sheet costs nothing.
- While a sheet has an order, its metal, size and cutting gap are fixed, its price can only go down, and no edit makes an order on it cost more.

### From open to ready
- Only an open sheet's pieces and terms can change.
- A sheet is locked only when the share that it needs has been claimed, and cut only after it's locked. Pieces are marked ready only after the cut.
- A sheet that's cut or canceled stays so, and no sheet is deleted.
- Two locks of one sheet that have the same layout number have the same pieces, in the same places, for the same members.
- A printed cut list has every piece on the sheet, once, wherever the screen is scrolled to.

## Other rules that a user would notice
### Members
- A steward can disable a member, whose orders stay and still count. Stewards see "Disabled" by their name among a sheet's orders, in the hand-out list and on the Waiting screen.
- Two members may have the same name, ignoring case and any spaces at the ends. If both have pieces on one sheet, stewards see each one's email address among its orders, in its cut list and hand-out list, and when asked about a removal or a lock. So they do on the Waiting screen, if both are waiting.
- A member is mailed when their pieces are marked ready, their order is removed, or their sheet is canceled. They're also mailed the metal and the cost when their order is placed from a list. A mail that's held up gives the metal and the cost as they were, and isn't sent if Ready has been undone meanwhile.

### Sizes and places
- Lengths are from 1 to 10,000 mm, to a tenth, and a gap is up to 50 mm. An order is for 1 to 50 pieces of one size, and a sheet holds up to 500, with no limit for each member.
- The cutting gap is kept only between pieces, so a piece may touch the sheet's edge. The claimed share counts the pieces' own area, without the gaps.
- Up to six spaces are listed, and none that's narrower than 10 mm. Each is the largest that's at least the gap from those before it, so a piece that fits in none of them may still fit on the sheet.
- A chosen space counts even if it's no longer listed, and a new row may start at its left edge. So a piece may sit away from the others.
- The tries in README.md use the sheet and its spaces as they are when the order arrives, so it may not go where its preview was. A refusal ends in "in that space" if one was chosen, and otherwise in "on this sheet". If turning would make the tries succeed, the preview adds "They'd all fit if you allowed turning.", or "There would be if you allowed turning." if no piece fits as it is.
- A piece that's too small or thin to see at scale gets a heavy outline on every drawing, and is drawn over its neighbors.

### Prices and fees
- Money is in US dollars. The makerspace pays for the part that nobody claims, and keeps the offcuts.
- A sheet's fee is from $0.00 to $100.00, in whole cents, and starts at $0.00. Its orders follow any edit to the price or the fee, so a higher fee is accepted only if the price that's saved with it makes up for it in every order.
- A fee other than $0.00 is shown beside the price, on the sheet's screen and its card. The preview says how much of a cost is for cutting. "They cover $56.00 of the sheet's $200.00" counts only the metal, and goes on ", plus $2.50 for cutting."
- Before the price or the fee of a sheet with orders goes down, the steward is asked one question, with the old and new amounts of whichever does. They're told that while there are orders the price can't be raised again, or the fee simply put back. Declining saves nothing, and leaves the form as typed.

### Screens that are behind
- Someone who acts on what's out of date is stopped once, and may then press again. That's so for:
  - an order or a request to wait, if the sheet's metal, size, gap, price or fee has changed
  - a lock, a reopening, a cut or a cancellation, if the sheet has changed
  - a lock, if a disabled member whom the steward wasn't told of has pieces there
  - a lower price or fee, if the screen hadn't heard of the first order. The next save asks.
- If a sheet's first order comes while a steward is changing its metal, size or gap, just those fields, the price and the fee go back to what's saved, even if they were away and come back by Back or a reload.
- What a search or a canceled order has filled in comes back after Back or a reload only until some of it is changed or sent.

### Taking orders off
- An order can't be edited, so its owner withdraws it and orders again.
- A removal can't be undone, and nor can its reason be changed. The order stays in its owner's list with the reason, under its sheet's present metal, or else the metal that it waited for. An order on a canceled sheet stays there too.
- A steward who removes an order whose owner has others on that open sheet may choose to remove all of them, with one reason and one mail. That choice gives their number, and isn't the default. While it's ticked, the steward is told "Any orders that they have waiting stay, and may take the room." It takes the orders that the member has there when the request arrives, and is refused if there are none.
- Withdrawing a waiting order that has been placed meanwhile takes it off its sheet, if that's still open. A steward who removes such an order is refused.

### Locking, cutting and handing out
- A steward can change the share needed while a sheet is open, and can reopen a locked sheet.
- Locking a sheet on which a disabled member has pieces asks first, names those members, and gives the share that's claimed without their pieces. The steward may go ahead, however low that is. While it's locked, that warning is beside their buttons, for whoever is disabled by then.
- A sheet's first lock makes layout 1, and one that was locked before there were numbers has that too. A later lock takes the next number only if an order has been placed, withdrawn or removed since the last.
- A locked or cut sheet shows "Layout 2", say, on its own screen and in its cut list's heading, on paper too, and its DXF's name ends in "layout 2.dxf". "Mark as cut" asks "Did you cut layout 2?", and says to compare that with the printout or the file. From layout 2 on, it also warns that lower numbers are out of date.
- Every member gets a link to the cut list of a sheet that's locked or cut, and only then does the list offer Print and a DXF.
- A steward can undo Ready or Collected. A sheet moves to Past sheets when everything is collected, or it's canceled.

### The waiting lists
- Each metal has a list. Metals are the same if their names are, ignoring case and spaces at the ends.
- A member is offered the list when an order with no chosen space has no room, or would take the sheet past 500 pieces. On a locked, cut or canceled sheet they press "Wait for room" first, and again after each lock. My pieces offers it for a canceled sheet's order, filled in.
- If the sheet is reopened, or gets room, under a part that was offered the list, the form says so and offers both. The member presses one button or the other, since Enter never chooses between them. A form that's still blank at a reopening becomes the one for ordering. After Back or a reload, a part counts as a request to wait only if its limit was typed.
- A waiting order has an order's fields, the metal that the member saw, and a limit from $0 to $100,000. The limit follows the order's cost on this sheet until they change it, which they have to if that's over $100,000. My pieces shows the order as "Waiting for room", with its limit.
- Joining is refused if the pieces wouldn't all fit this sheet even when empty, or the member has 10 waiting already, on all the lists together, or the metal has 50, counting disabled members'. The refusal says which.
- As it joins, it's tried on each open sheet of its metal, oldest first. If it's placed then, the page says where, and there's no mail.
- Only the changes that README.md names go through a list, so enabling a member doesn't. They go through it once, for the metal that the sheet then has. An order that's passed over keeps its turn.
- The stewards' Waiting screen has each metal's orders, oldest first, numbered under "In line". It gives their total area, without disabled members', as a share of that metal's newest sheet, whatever its stage. That may be over 100%. "Open another like it" fills in the form from that sheet, fee included. If no sheet has that metal any more, there's neither.
- The form for opening or editing a sheet says how many orders are waiting for the metal typed, counting disabled members', and that placing one fixes its metal, size and gap.
