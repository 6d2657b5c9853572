# Reviews

## 2027-01-09, of 610e656
I tried the built server, the page in Chromium, and scenes that aren't committed. I found three bugs. I found no way to overlap, turn or displace a piece, to get a wrong cost, or to read what's private.

These all held up:
- A visitor, a member calling stewards' routes, a repeated request, four members ordering at once through a `kill -9`, and two admins demoting each other.
- The largest and dearest sheet with the highest fee, in the page and on the server. A DXF of 500 pieces, read back. Full waiting lists on ordinary sheets of 445 pieces, which took under 0.6 s.
- Odd names and numbers, a German browser, lost replies, a double click, a reload, and a list that changes under an open question.
- A mail relay that refuses some members' addresses.

### Bugs, worst first
**1. The Print button leaves most pieces off a long cut list.**
- Input: on a 1000 × 500 sheet with a 5 mm gap, which needs 1%, make two orders for fifty 20 × 20. Lock it, open its cut list in a 1280 × 900 window, and press Print.
- Right answer: all 100 pieces are listed. README.md has the steward cut from the printed list, and a sheet holds up to 500.
- What it did: it printed six pages, headed "100 pieces". The first lists 9 pieces, and the other five list none. A second press did the same. With 500 pieces it listed 9, on 26 pages. 82 pieces printed whole, and 85 didn't.
- To see it: use Chromium 156 with `--ozone-platform=headless --kiosk-printing` in place of `--headless`, and "Save as PDF" as its printer. DevTools' `Page.printToPDF`, which doesn't use the button, lists every piece.

**2. A limit that a member has typed is replaced, and they can be charged more than it.**
- Input: a sheet of that size and gap at $200, on which Ann has one 1000 × 400. Bo types 300 × 200, and changes "The most you'll pay in all" from 24.00 to 10. He then retypes the height as 210, and presses "Join the waiting list". Ann withdraws.
- Right answer: his limit is still $10, so he goes on waiting. NOTES.md says that the limit follows the cost "until they change it".
- What it did: the field went to 25.20 with no message, and that was saved. His piece was placed, for $25.20. A typed limit is also lost if the sheet is locked while he types, and he then presses "Wait for room", though his sizes are kept.

**3. On a scattered sheet with a full list, a withdrawal fails if anyone else makes a change.** The sheet has to be scattered on purpose, but any member can do that, and five accounts fill the list.
- Input: the sheet and the list from slow/scattered_list.py. Withdraw one order. Half a second later, another member orders from a different sheet.
- Right answer: both go through. README.md says that this takes about 25 s, "and other changes wait meanwhile".
- What it did: the other order waited 10 s and went through. The withdrawal was refused after about 40 s with 503, "A service that this site needs isn't available", and the order stayed. That happened three times out of three. Alone, the withdrawal worked, in 43 s.

### For the owner to decide
NOTES.md allows each of these. I saw each one, and it could hurt someone.
1. **A sheet with orders can't be given a fee,** though the ticket says that its orders follow the new one. With fifty 20 × 20 ordered, $0.50 is refused. A fee mistyped as $0.05 for $0.50 is saved with no question, and can't be put back. These are NOTES.md's two open questions.
2. **A new sheet's mistyped price is fixed at once if an order is waiting.** "Open another like it" at $2.00 for $200 placed a $24 piece for $0.24, and the price then couldn't be raised. The form's warning names the metal, size and gap, but not the price.
3. **A later order can get room ahead of an identical one that's waiting.** Order 100 × 300 and 800 × 100, and Bo's 500 × 350 has to wait. An order for 50 × 500 then deepens the row, which makes room for his, but the list isn't gone through. Cy joins with 500 × 350 and is placed at once, while Bo still waits.
4. **An order is passed over for a cent, and nobody is told why.** Bo waits at the $24.00 that the form suggests, and the next sheet has a fee of $0.01. He stays "Waiting for room" beside an empty sheet, and the Waiting screen still counts his order as 12% of it.
5. **A member can block a sheet for almost nothing.** Five hundred 1 × 1 cost $0.20, and nobody else can order. One free 1 × 1 at 250 mm from the top gets a 300 × 300 refused on an otherwise empty sheet (I placed it by a direct request). Five accounts can fill a metal's list with limits of $0.
6. **Names that look the same can count as different.** "Al Lee" with one space and with two are both "Al Lee" in the hand-out list, with no address. A sheet of "Mild steel, 2 mm" typed with a doubled space takes none of that metal's waiting orders.

## 2027-01-09, a second review, of ebaf6c3
The code is the same as above, so those three bugs are still open. I tried the built server, the page in Chromium with real key presses and clicks, and scenes that aren't committed. I found five more bugs, all met on the page. None overlaps or displaces a piece, or gives away what's private.

These all held up:
- Inviting a member, or someone already invited, and an ADMIN_EMAIL that's taken. A steward who is demoted, and then disabled, with a sheet's screen open.
- Two stewards editing one sheet, typing before the page's script has come, and the numbers in forms in eight locales.
- Scrolling through a cut list of 500 and a waiting list of 50, on a desk and a phone. Printing in dark mode, withdrawing the only order on a table's last page, and markup in names.
- The first screen's query with three scattered sheets, which took 0.3 s. A mail relay that's down for two days.
- A data file cut short, and a second server on the same data. The server refused to start on either.

### Bugs, worst first
Each starts from a 1000 × 500 sheet with a 5 mm gap, at $200, that needs 1%.

**1. If a sheet is reopened as a member asks to wait, they're given an order that costs more than their limit.**
- Input: Ann has one 500 × 300, and the sheet is locked. Bo presses "Wait for room", and types 300 × 200, a limit of 10 and the part's name. The steward reopens the sheet, and 0.2 s later Bo presses Enter in the name's field.
- Right answer: he waits with a limit of $10, as he does if it isn't reopened, or else he's stopped. He never asked to order, and NOTES.md says that a waiting order is placed "for no more than its limit".
- What it did: it ordered the piece, for $24.00. A notice said only that his "10" may not have been saved. Enter after 3 s did the same, but a click where the button had been ordered nothing.
- It goes the other way too. If Bo pressed "Wait for room" before the reopening, and the sheet is locked again just before his Enter on "Place order", he's put on the waiting list with a limit that he never saw.

**2. After Back, a fee or price that was meant for another metal or size is saved on a sheet with orders.**
- Input: the sheet is empty, of "Steel, 6 mm", with a fee of $2.00. The steward presses Edit, types "Steel, 1 mm" and a fee of 0.25, and follows the link to Waiting. Ann orders four 100 × 100, for $24.00. The steward presses Back, and then Save.
- Right answer: the fee is back at $2.00. NOTES.md says that if the first order comes during a change of metal, size or gap, "those fields, the price and the fee go back to what's saved". They do if the steward stays on the form.
- What it did: the metal went back, and a notice quoted it, but the fee stayed at 0.25 and was saved with no question. Ann's order fell to $17.00, and $2.00 was then refused. With a width of 500 and a price of 100, the price stayed too, though the steward was asked about that.

**3. Back or a reload ticks "It may be turned" on an order that didn't allow it.**
- Input: on the first screen, look for room for 300 × 200 with "It may be turned" ticked. Follow the sheet's card, and order that part. Type a second part, "Rail", as 100 × 400, and leave the box clear. Go to My pieces, and press Back.
- Right answer: the box is still clear. SPEC.md says that a piece is turned only with its owner's permission, and this member gave it only for the first part.
- What it did: the form had "Rail", with the first part's 300 × 200 and its tick. A notice quoted the lost 100 and 400, and said nothing of the box. I retyped those two and ordered, and the rail was placed turned. The tick is in view, but nothing points to it. A reload brings it back too.

**4. An order that has been on a sheet is told that it "wouldn't fit this sheet even when empty", and can't wait.**
- Input: Ann orders one 120 × 90. Bo orders seven 320 × 170 that may turn, which are accepted. The steward cancels the sheet, and Bo presses "Wait for room" in My pieces.
- Right answer: he can join the list. NOTES.md offers it for a canceled order, and refuses only pieces that wouldn't fit the empty sheet. All seven are drawn on that sheet, on the same screen.
- What it did: the form said "That wouldn't fit this sheet even when empty, so it can't wait", and had no button. The server refuses such a request too. Of 1,032 random trials, each with one earlier piece and as many of a size as then fitted, eight ended this way.

**5. Searching My pieces says "No results" for words that are in the table.**
- Input: Ann has a 300 × 200 that's "Ready to collect", for $24.00, and two orders that are "Waiting to be cut". She searches for "Ready to collect", "waiting", "300 × 200", "200" or "$24.00".
- Right answer: the rows that show those words. Otherwise she may take it that nothing is ready, or that she has no piece of that size.
- What it did: "No results", each time. "ready" and "300" do find the row, and "locked", which no row shows, finds those that are waiting to be cut. Past sheets likewise finds nothing for "1000 × 500".

### For the owner to decide
I saw each of these, and it could hurt someone.
1. **Two sheets of one metal have the same printed heading and file name.** Both were "Layout 1", and both files were "Steel layout 1.dxf". "Open another like it" makes that usual. A steward who cuts from last month's file, and compares its number as "Mark as cut" asks, finds that it matches.
2. **An empty sheet refuses an order that plainly fits in two rows.** For seven 320 × 170 that may turn, it says "There's room for only 6". Eight fit, and are accepted as five 170 × 320 and then three 320 × 170. README.md allows this, but the member is told it as a fact.
3. **A canceled order can be ordered again twice.** My pieces still offers "Wait for room" after it has been used. I used it twice while another sheet was open, and both orders were placed and charged.
4. **After a mail outage, the last mail can be untrue.** Bo's waiting order was placed while the relay was down. An hour later the relay came back and the sheet was canceled. His last mail was "Your waiting order is now on a sheet of Steel, and costs $24.00."
5. **Mail is dropped after a long outage.** With the relay down for four days, "Your pieces are ready" never came, though the member's screen had promised a mail. No screen tells a steward. The mail library gives up after three days.
