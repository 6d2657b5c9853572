# Notes

## Open questions
There are none.

## Rules that always hold
### Who may see and do what
- A visitor who hasn't signed in sees no sheet.
- A member sees every sheet, with each order's size, cost and owner's name, and whether it's ready. They order pieces in their own name, and withdraw their own orders. Nothing is ordered in another's name, except the waiting order that they put on the list themselves.
- What a member calls their part, their note to the steward, and the reason if it's removed, are seen only by them and the stewards.
- Until it's placed, only its owner and the stewards can see a waiting order.
- A member who isn't a steward never learns another's email address, or that they're disabled.
- Only a steward opens, edits, locks, reopens, cuts or cancels a sheet, removes someone else's order, or marks pieces ready or collected. A steward may order as any member does.
- An admin is a steward who also gives out roles.

### The layout
- Pieces never overlap, cross the sheet's edge or sit closer than the cutting gap.
- A piece is the size that was ordered, and is turned only with its owner's permission.
- That permission is for one part. After Back or a reload, each field of the order form is as its member left it, or as on an empty form.
- A piece never spans two rows, so that each row comes off the sheet in one straight cut. A piece that would only fit across two rows is refused.
- A new order never displaces an accepted one. When two members go for the same space, the first gets it, and the second is told.
- An accepted piece never moves. It leaves the sheet only if its owner withdraws it or a steward removes it with a reason, and then all of its order's pieces go.
- Removing all of a member's orders from a sheet takes all of them or none, and takes nobody else's, nor theirs on another sheet or a waiting list.
- An order gets all of its pieces or none. A refusal gives the most that any one try fitted.
- If a refusal says that there's room for only some number, an order for that number is accepted, as long as the sheet hasn't changed.
- An order that names no space is never refused when choosing a listed space would have got it accepted.
- No piece of an order lies outside the space that was chosen for it.
- A piece is refused in a chosen space only if there's no place in that space that keeps the gap and keeps to the rows.
- A listed space can be ordered at its full size, until the sheet has its 500 pieces.
- The preview agrees with the server, as long as the sheet hasn't changed in between.

### Waiting for room
- Nothing joins a waiting list by itself, and a waiting order is never edited. It costs nothing, and counts toward no sheet.
- A change to the sheet never turns a request to wait into an order, or the reverse.
- A limit that a member has typed stays through any change to the other fields or the sheet, even while it's out of view. The next order starts afresh.
- A waiting order is never lost. It leaves the list only if it's placed, its owner withdraws it, or a steward removes it with a reason.
- It's placed at most once, whole, on an open sheet of its metal, for no more than its limit, fee included, and never while its owner is disabled. It's then an order like any other, and never returns to the list.
- Freed room, or a new sheet, never goes to a later order while an earlier waiting one could have been placed there in its turn. That holds through a crash too.

### What an order costs
- Every screen that gives an order's cost gives the same amount, with its sheet's cutting fee counted once for each piece.
- The fee never counts toward a sheet's claimed share, and on a sheet with no fee an order costs just its share of the price.
- An order that's removed, waiting or on a canceled sheet costs nothing, and has no fee.
- No edit to a sheet makes an order that's on it cost more.

### From open to ready
- While a sheet has an order, its metal, size and cutting gap stay as they are, and its price can only go down.
- A sheet is locked only when the share that it needs has been claimed.
- Only an open sheet's layout and details can change.
- Two locks of one sheet that have the same layout number have the same pieces, in the same places, for the same members.
- A printed cut list has every piece on the sheet, once, wherever the screen is scrolled to.
- A sheet is cut only after it's locked. A sheet that's cut or canceled stays so, and no sheet is deleted.
- Pieces are marked ready only after their sheet is cut.

## Other rules that a user would notice
- Anyone who confirms an email address is a member, and a steward can disable them.
- A disabled member's orders stay, and still count. Stewards see "Disabled" by their name among a sheet's orders and in the hand-out list.
- Two members may have the same name. Where two with pieces on one sheet do, ignoring case and any spaces at the ends, stewards see each one's email address with the name: among the orders, in the cut list, in the hand-out list, and when asked about a removal or a lock.
- Lengths are in millimeters, to a tenth, and money is in US dollars.
- An order costs its share of the sheet's area, rounded down to a cent, plus the sheet's cutting fee for each of its pieces. The makerspace pays for the part that nobody claims, and keeps the offcuts. The app takes no payments.
- The fee is from $0.00 to $100.00, in whole cents. It starts at $0.00, which is also what a sheet from before there were fees has. A steward can edit it while the sheet is open, and the orders there follow it. A rise is refused if any of them would then cost more, at the price that's saved with it.
- A fee is shown beside the price, on the sheet's screen and its card. The order form's preview says how much of a cost is for cutting. "They cover $56.00 of the sheet's $200.00" counts only the metal, and goes on ", plus $2.50 for cutting." With no fee, none of these mentions one.
- The claimed share counts the pieces' own area, without the gaps between them.
- A piece may touch the sheet's edge. The cutting gap is kept only between pieces.
- A piece goes where it uses the least of the sheet's height, and then as near the top and the left as it can. It starts a row, joins one along its top line, or lies wholly inside one.
- In a chosen space, each piece in turn goes to the best such place inside that space, so a new row may start at the space's left edge. The space counts even if it's no longer listed, so a piece may sit away from the others.
- Pieces that may turn lie all as ordered, all turned, or each as suits it, whichever fits the most and then uses the least height. If that leaves some over, they go wherever they still fit on the sheet, or in the chosen space, either way round.
- Up to six spaces are listed, and none that's narrower than 10 mm. Each is the largest that's at least the gap from those before it, so a piece that fits in none of them may still fit on the sheet.
- An order that names no space is first tried on the whole sheet. If that falls short, all of it is tried afresh in each listed space, from A on, as if the member had chosen it, and the first that takes every piece gets it. If none does, the refusal says "on this sheet".
- Those tries use the sheet and its list as they are when the order arrives, so it may not go where its preview was. The preview, and its hint about turning, make the same tries.
- The hint is "They'd all fit if you allowed turning." if some of the pieces fit as they are, and "There would be if you allowed turning." if none does.
- A piece that's too small or thin to see at scale gets a heavy outline on every drawing, and is drawn over its neighbors.
- An order is for 1 to 50 pieces of one size, and a sheet holds up to 500, with no limit for each member. Lengths are from 1 to 10,000 mm, and a gap is up to 50 mm.
- What a search or a canceled order has filled in comes back after Back or a reload only until some of it is changed or sent.
- An order can't be edited. Its owner withdraws it and orders again. A removal can't be undone, and nor can its reason be changed.
- An order is stopped once if the sheet's metal, size, gap, price or fee has changed since the member saw it. Lowering a price lowers the cost of the orders that are already there.
- Before the price or the fee of a sheet with orders goes down, the steward is asked, with both amounts. They're told that while there are orders the price can't be raised again, or the fee simply put back. If both go down, one question gives both. Declining saves nothing, and leaves the form as typed. Other edits don't ask. If their screen hadn't heard of the first order yet, the save is stopped once, and the next one asks.
- A steward who locks, reopens, cuts or cancels a sheet is stopped once if it has changed since they saw it.
- Locking a sheet on which a disabled member has pieces asks first, names those members, and gives the share that's claimed without their pieces. The steward may go ahead, however low that is. The lock is stopped once if there's a disabled member whom they weren't told of.
- While a sheet is locked, stewards see that same warning beside their buttons, for whoever is disabled by then. "Mark as cut" doesn't ask about it.
- A sheet's first lock makes layout 1. A later lock takes the next number if any order was placed, withdrawn or removed since the last lock, and otherwise keeps the number. A sheet that was locked or cut when numbers came in is layout 1, and one that was open then gets 1 at its next lock.
- A locked or cut sheet shows "Layout 2", say, on its own screen and in its cut list's heading, on paper too. Its DXF's name ends in "layout 2.dxf".
- "Mark as cut" asks "Did you cut layout 2?", and says to compare that with the printout or the file. From layout 2 on, it also warns that those with a lower number are out of date.
- If a sheet's first order comes while a steward is changing its metal, size or gap, those fields, the price and the fee go back to what's saved, even if they were away and come back by Back or a reload. The rest of the form stays as typed.
- A steward can change the share needed while a sheet is open, and can reopen a locked sheet.
- A steward has to give a reason for removing an order. It stays in its owner's list, under the sheet's present metal, and costs nothing. An order on a canceled sheet stays there too, and costs nothing on any screen.
- A steward who removes an order whose owner has others on that open sheet may choose to remove all of them, with one reason. That choice gives their number, and isn't the default. While it's ticked, the steward is told "Any orders that they have waiting stay, and may take the room." It takes the orders that the member has there when the request arrives, and is refused if there are none. Each is then like any removed order, but the member gets one mail for all of them.
- A member is mailed when their pieces are marked ready, their order is removed, or their sheet is canceled. A mail that's held up names the metal that they ordered, and isn't sent if Ready has been undone meanwhile.
- A steward can undo Ready or Collected. A sheet moves to Past sheets when everything is collected, or it's canceled.
- Every member gets a link to the cut list of a sheet that's locked or cut, and only then does the list offer Print and a DXF. Other members' part names and notes stay private there.

### The waiting lists
- Each metal has a list. Metals are the same if their names are, ignoring case and spaces at the ends.
- A member is offered the list when an order with no chosen space has no room, or would take the sheet past 500 pieces, and on a locked, cut or canceled sheet. My pieces offers it for a canceled sheet's order, filled in, and that order stays in their list.
- If the sheet is reopened, or gets room, under a part that was offered the list, the form says so and offers both. The member presses one button or the other, since Enter never chooses between them. A form that's still blank at a reopening becomes the one for ordering. After each lock they have to press "Wait for room" again. After Back or a reload, a part counts as a request to wait only if its limit was typed.
- A waiting order has an order's fields, the metal that the member saw, and a limit from $0 to $100,000. The limit is for the fee too. It follows the order's cost on this sheet until they change it, which they have to if that's over $100,000.
- Joining is refused if the pieces wouldn't all fit this sheet even when empty, or the member has 10 waiting already, on all the lists together, or the metal has 50, counting disabled members'. The refusal says which. Like an order, it's stopped once if the sheet's metal, size, gap, price or fee has changed since they saw it.
- As it joins, it's tried on each open sheet of its metal, oldest first. If it's placed then, the page says where, and there's no mail.
- Whenever a sheet is opened, reopened or edited, or orders leave it, the list for the metal that it then has is gone through once for that sheet, oldest first. Nothing else does that, not even enabling a member.
- Each is tried as an order that names no space. It's passed over, and keeps its turn, if it doesn't all fit, would cost more than its limit, or its owner is disabled. The owner of each that's placed is mailed the metal, and the cost at that time.
- My pieces shows it as "Waiting for room", with its limit. Withdrawing one that has been placed meanwhile takes it off its sheet, if that's still open. A steward who removes one that has been placed meanwhile is refused.
- One that a steward removes stays in its owner's list, with the reason, under the metal that it waited for. They're mailed as for any removal.
- The stewards' Waiting screen has each metal's orders, oldest first, numbered under "In line". It marks disabled members, and gives the addresses of any two on that screen with the same name.
- It gives their total area, without disabled members', as a share of that metal's newest sheet, whatever its stage. That may be over 100%. "Open another like it" fills in the form from that sheet, fee included. If no sheet has that metal any more, there's neither.
- The form for opening or editing a sheet says how many orders are waiting for the metal typed, counting disabled members', and that placing one fixes its metal, size and gap.
