# Reviews

## 2027-01-09, of 610e656
I tried the built server, the page in Chromium, and scenes that aren't committed. I found three bugs. I found no way to overlap, turn or displace a piece, to get a wrong cost, or to read what's private.

These all held up:
- A visitor, a member calling stewards' routes, a repeated request, four members ordering at once through a `kill -9`, and two admins demoting each other.
- The largest and dearest sheet with the highest fee, in the page and on the server. A DXF of 500 pieces, read back. Full waiting lists on ordinary sheets of 445 pieces, which took under 0.6 s.
- Odd names and numbers, a German browser, lost replies, a double click, a reload, and a list that changes under an open question.
- A mail relay that refuses some members' addresses.

### Bugs, worst first
**1. The Print button leaves most pieces off a long cut list.**
- Input: on a 1000 × 500 sheet with a 5 mm gap, which needs 1%, make two orders for fifty 20 × 20. Lock it, open its cut list in a 1280 × 900 window, and press Print.
- Right answer: all 100 pieces are listed. README.md has the steward cut from the printed list, and a sheet holds up to 500.
- What it did: it printed six pages, headed "100 pieces". The first lists 9 pieces, and the other five list none. A second press did the same. With 500 pieces it listed 9, on 26 pages. 82 pieces printed whole, and 85 didn't.
- To see it: use Chromium 156 with `--ozone-platform=headless --kiosk-printing` in place of `--headless`, and "Save as PDF" as its printer. DevTools' `Page.printToPDF`, which doesn't use the button, lists every piece.

**2. A limit that a member has typed is replaced, and they can be charged more than it.**
- Input: a sheet of that size and gap at $200, on which Ann has one 1000 × 400. Bo types 300 × 200, and changes "The most you'll pay in all" from 24.00 to 10. He then retypes the height as 210, and presses "Join the waiting list". Ann withdraws.
- Right answer: his limit is still $10, so he goes on waiting. NOTES.md says that the limit follows the cost "until they change it".
- What it did: the field went to 25.20 with no message, and that was saved. His piece was placed, for $25.20. A typed limit is also lost if the sheet is locked while he types, and he then presses "Wait for room", though his sizes are kept.

**3. On a scattered sheet with a full list, a withdrawal fails if anyone else makes a change.** The sheet has to be scattered on purpose, but any member can do that, and five accounts fill the list.
- Input: the sheet and the list from slow/scattered_list.py. Withdraw one order. Half a second later, another member orders from a different sheet.
- Right answer: both go through. README.md says that this takes about 25 s, "and other changes wait meanwhile".
- What it did: the other order waited 10 s and went through. The withdrawal was refused after about 40 s with 503, "A service that this site needs isn't available", and the order stayed. That happened three times out of three. Alone, the withdrawal worked, in 43 s.

### For the owner to decide
NOTES.md allows each of these. I saw each one, and it could hurt someone.
1. **A sheet with orders can't be given a fee,** though the ticket says that its orders follow the new one. With fifty 20 × 20 ordered, $0.50 is refused. A fee mistyped as $0.05 for $0.50 is saved with no question, and can't be put back. These are NOTES.md's two open questions.
2. **A new sheet's mistyped price is fixed at once if an order is waiting.** "Open another like it" at $2.00 for $200 placed a $24 piece for $0.24, and the price then couldn't be raised. The form's warning names the metal, size and gap, but not the price.
3. **A later order can get room ahead of an identical one that's waiting.** Order 100 × 300 and 800 × 100, and Bo's 500 × 350 has to wait. An order for 50 × 500 then deepens the row, which makes room for his, but the list isn't gone through. Cy joins with 500 × 350 and is placed at once, while Bo still waits.
4. **An order is passed over for a cent, and nobody is told why.** Bo waits at the $24.00 that the form suggests, and the next sheet has a fee of $0.01. He stays "Waiting for room" beside an empty sheet, and the Waiting screen still counts his order as 12% of it.
5. **A member can block a sheet for almost nothing.** Five hundred 1 × 1 cost $0.20, and nobody else can order. One free 1 × 1 at 250 mm from the top gets a 300 × 300 refused on an otherwise empty sheet (I placed it by a direct request). Five accounts can fill a metal's list with limits of $0.
6. **Names that look the same can count as different.** "Al Lee" with one space and with two are both "Al Lee" in the hand-out list, with no address. A sheet of "Mild steel, 2 mm" typed with a doubled space takes none of that metal's waiting orders.
