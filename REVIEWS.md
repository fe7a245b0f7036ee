# Reviews

Each review describes the page as it was then. Since these two, bugs 1 and 2 of each have been fixed,
and the owner has settled questions 7 and 10. She has let the other three bugs and the other
questions stand, and README.md names those bugs as limits.

## 2027-01-09, at 8f1b8f3

Three bugs, all in how her words are read. Each was seen on the page in Chromium, from a first visit.

### What was tried

- **The arithmetic:** 150 random lists of 1 to 58 chores, against a separate model. The first five
  titles, the costly chore, the whole week's cost, the sum and each chore's minutes all agreed.
- **Reading:** some 350 pasted lines, every wording in the catalog (pasted, and with or without a
  final "s"), and 20 ways to type hours.
- **Saved work:** two tabs, Undo and Redo across "Start over", a reload, full storage and an
  unreadable save.
- **Size and layout:** a paste of 523 lines, all 58 chores at 59.99 hours, and widths from 360 to
  1920 with a touch screen. The copied and downloaded drafts match, with an odd shop name too.

### Bugs, worst first

**1. One duty under two wordings counts twice, and can lose its qualification.**

SPEC.md says that this never happens. README.md admits that the search can mistake a duty, but the
first three pairs differ only as singular and plural.

| Input | Right answer | What the page did |
|-|-|-|
| Search "emails" and press Enter, then "email" and Enter | One chore, 3 hours | "Answer customer email" and "Write the newsletter", 5 hours |
| Paste "delivery 6h" and "deliveries 6h" | One chore, 6 hours | "Deliver to customers" and "Receive and unpack stock", 12 hours |
| Paste "arrange flowers 8h" and "flower deliveries 6h" | As for "flower delivery 6h": a Florist, and an ad that asks for a driver's license | The deliveries are "Receive and unpack stock". A Floral Assistant, who has no license, covers all 14 hours |
| Paste "stocktake 2h" and "take stock 2h" | One chore, 2 hours | "Count the stock" and "Stock the shelves", 4 hours |
| Paste "markets 6h" and "market stall 6h" | One chore, 6 hours | "Post on social media" and "Staff the market stall", 12 hours |
| Paste "electrical repairs 2h" | "Do electrical work", which needs a license | "Repair customers' goods", covered by a Repair Technician, who has none |

**2. A semicolon can cut a chore off from its time, so a year's hours become a week's.**

README.md says that a semicolon "between a chore and its time doesn't" start a new line.

| Pasted | Right answer | What the page did |
|-|-|-|
| "stocktake 26 hours; once a year" | 0.5 hours a week, as with a comma | 26 hours a week, not marked as a guess, and "once a year" is left out |
| "mop 20 min; once a day" | 1.67 hours | 0.33, not marked |
| "till; about 20h" | 20 hours, as for "till; 20h" | A guess of 10, and "about 20h" is left out |
| "till 4h; Mon through Fri" | A guess, as for "till 4h; Mon to Fri" | 4 hours, not marked |
| "till 4h; Saturday only" | One chore, 4 hours | Also adds "Pack online orders", at 5 hours |

With "till 12h" above the first of these, the page advises a Keyholder, and a week of $741. With a
comma for the semicolon, it's a Cashier and $188.50.

**3. Some times that README.md calls guesses are shown as read, with a wrong figure.**

| Pasted | Right answer | What the page did |
|-|-|-|
| "workshops 2 hours, 10 per year" | A guess, as for "9 per year". A number that only a period follows is a second length | 0.04 hours a week, not marked, and "2 min" in the ad. She meant 0.38 |
| "pack orders 2 hours (20 a day)" | A guess, for the same reason | 11.67 hours a week, not marked |
| "till 4h M-Sat", or "till 4h Sa & Sun" | A guess, as for "Mon-Sat", since it names two days | 4 hours a week, not marked |

### For the owner to decide

These may be deliberate, and README.md names or implies each one, but they could hurt a user.

1. **Should a heading in a pasted list count?** Under "Daily:", "mop 20 min" and "till 4h" are
   weekly, and so is "stocktake 8h" under "Monthly:". None is marked as a guess.
2. **Should a repeated duty's hours be added up?** "till 4h" under each of Monday, Tuesday and
   Wednesday makes 4 hours, and "sweep 1h" with "mop 2h" makes 1. The review says "Counted once".
3. **Should these be guesses?** "Answer emails, 10 a day" is 50 hours a week, "lock up 17:30" is
   17.5, and "Stocktake 26 hours at Diwali" is 26.
4. **Should the helpers be the cheapest?** Send "till 20h" and "do the books 1h" both outside, and a
   Shop Administrator takes both, for $504 a week. With a Cashier on the till it would be $324.
5. **Should the note say "less" when the whole week costs more?** For "till 2h", "do the books 10h"
   and "help customers 1h" it says "$22.50 a week less" in bold, above weeks of $312 and $329.50.
6. **Should a chore that the best fit doesn't cover be named as costly?** For "price tags 3h", "fix
   bikes 8h" and "invoices 10h" none is named. Yet without the invoices, the best fit goes from a
   Repair Technician at $26 to a Workshop Assistant at $19.50.
7. **Is a minute's mismatch acceptable?** The ticket asks for the nearest minute. With the register
   at 10.69 hours and social media at 0.69, the sum has "42 min elsewhere" over one chore of
   "41 min". And three pasted cleaning chores of "20 min" make an ad for "59 min a week".
8. **Should a list that she has edited ever be an example again?** Remove the café's payroll, add it
   back, and add "Instagram": the other six chores go. Undo brings them back, until a reload.
9. **Should an unreadable saved list get a warning?** The example is shown in its place, with none.

Two small things weren't counted as bugs. After hours that are refused, such as "1 h 40 min", the
message moves the rows, so a click on a lower row misses. And at 768 wide with a touch screen, a
width that the ticket doesn't name, "Keep it myself" and "Give to my hire" are still stacked.

## 2027-01-09, a second look, at 31c7b2f

Four more bugs, each seen in Chromium, on the built site, from a first visit. The code hasn't changed
since the review above, so its bugs and questions still stand.

### What was tried

- **Random sessions:** some 4,000 steps by mouse and touch, at 1440, 900 and 390 wide, against a
  separate model. They mixed the choices, qualifications, Undo, reloads and "Start over". The list,
  the title on show, the week's cost, the costly chore, the comparison's costs and the draft agreed.
- **Hands:** double clicks, a held Enter, the keyboard alone, a word that's still being composed in
  the search, and a press while hours are typed but not entered.
- **Saved work:** all 6,000 possible hours through a save and a reload, the 200th Undo, blocked
  storage, and coming back to a tab that was frozen or left while another saved. Nothing was lost
  without a warning.
- **Reading:** whole sentences, spreadsheet rows, checklists, headings, phone numbers and the page's
  own draft. A paste of 2,000 lines took 11 seconds, and a line of 95 KB took one.
- **Looks:** dark mode, high contrast, 320 wide, and a phone on its side.

### Bugs, worst first

**1. The costly note's buttons can act on a different chore from the one that it names.**

Paste and add "invoices 2h", "shelves 4h" and "phone 4h". The note names "Send and chase invoices".
Type 8 in the invoices' box, and without pressing Enter, press "I'll do it".

- **Right answer:** she keeps the invoices, since the note named them when she pressed. Or nothing
  happens, and she sees the new note.
- **What the page did:** it set "Stock the shelves" to "Me", and left the invoices with the hire. The
  note then says that no chore raises the pay, as though the press had worked.

"Get outside help" likewise sends the shelves outside, and a tap does what a click does. Undo puts it
right, if she notices.

**2. "I'd" in a search changes the duty, so a chore loses its qualification or counts twice.**

The harm is that of bug 1 above, but here the chore's own words are the same. The page tells her to
"Type it the way you'd say it".

| Search, and press Enter | Right answer | What the page did |
|-|-|-|
| "I'd like help with the books" | "Keep the books" and a Bookkeeper, as for "I would like help with the books" | "Take bookings", with no certificate, and an Office Assistant |
| "the till", then "I'd like someone on the till" | One chore, 10 hours, as with "I would like" | Adds "Count and bank the cash", for 12 hours |

**3. In a pasted list, "till" is taken for "until", and the other way round.**

| Pasted | Right answer | What the page did |
|-|-|-|
| "(1) till 20h" and "(2) mop 2h" | A Cashier and 22 hours, as with "1)" and "2)" | The till is "Left out", and the job is a Cleaner for 2 hours |
| A spreadsheet row of "1", "Till" and "20h", with tabs between | The register, 20 hours, as with "Register" | "Left out" |
| "bake till 9:30" | Baking, as a guess, as for "bake until 9:30" | "Run the register", 9.5 hours, not marked as a guess, and with no food handler's card |

**4. In high contrast, the chosen title can't be read in the ranking.**

Open the page with forced colors on, as Windows' contrast themes have it. Chromium's emulation was
used. The first card should read "Shop Administrator" and "$24/h". Both are white on near white, or
black on near black in a dark theme. The other cards' two bars and the blocks of the week's bar aren't
drawn at all, though their figures are.

### For the owner to decide

These go on from the nine above. README.md names or implies the first three.

10. **Should a guess win over hours that she wrote?** Paste "Sales", "- serve customers 20h",
    "Accounts" and "- bookkeeping 10h". Each heading is matched to the duty under it, and her own
    lines are "Counted once, above". So 30 hours and $720 become 9 hours and $216.
11. **Should a row with two numbers be a guess?** Under "Chore, Hours, Rate" in a spreadsheet, the row
    "Mop, 2, 14" is 14 hours a week, not marked. "mop (minutes): 20" is 20 hours.
12. **Should a line with two chores get a warning?** "till and payroll 10h" is all the register. The
    payroll is dropped unmentioned, and a Cashier covers everything.
13. **Should the title that she chose be saved?** Choose Shop Assistant for the gift shop, and reload.
    The job, and so the draft, is Shop Administrator again.

Some small things weren't counted as bugs. After hours that are typed but not entered, a press on a
title, "Keep it myself" or "Copy" does nothing if the new hours move that button. A ticked line,
"[x] till 20h", gets a guess of 10 hours. At 390 wide the comparison cuts "Not their work" short, and
at 320 the page is 10 pixels too wide.
