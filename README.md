# Guesthouse bills and visitor tax

This page is the checkout desk of a Venetian guesthouse. You enter who stayed in which room, and it
works out the visitor tax for each guest and night, and says why. It puts the rooms, extras and tax
on the right payers' bills, prints them, and adds up the tax that you hand over each month.

It has no server. All that you enter, which is called the book, is kept in your browser.

## Running it

With Stet installed, run this in the project's folder, and open http://127.0.0.1:8080.

    stet run

To put it on a host, run `stet release`, and serve site/dist with index.html at every address.
Stet's pages are experimental, and this one has been tried only in Chromium.

## A first checkout

A first visit shows a sample house, whose guests and tax rates are made up. In this example, Anna
and her son stay in the room called Rialto, at €160 a night, and her employer pays for the room.

1. On **Front desk**, press "Remove the sample parties".
2. On **Tax table**, press "Add period". Name it Spring, with a first night of 1 April 2027 and a
   rate of 3, and save. It keeps the sample's other terms: five nights at most are taxed, children
   under 10 are free, and those from 10 to 16 pay half. Press "Confirm the rates".
3. On **Front desk**, press "New party". Enter Anna Berg in Rialto, from 27 April to 4 May 2027, and
   save. Each of her nights is drawn as a window, which is lit if it's taxed.
4. Press "Add guest". Enter Olle Berg, born on 30 April 2017, change his arrival to 28 April, and
   save. Pick any window to see why it's charged or exempt. Olle turns ten on his third night.

   | Guest | 27 Apr | 28 Apr | 29 Apr | 30 Apr | 1 May | 2 May | 3 May | Tax    |
   |-------|--------|--------|--------|--------|-------|-------|-------|--------|
   | Anna  | €3.00  | €3.00  | €3.00  | €3.00  | €3.00 | free  | free  | €15.00 |
   | Olle  |        | free   | free   | €1.50  | €1.50 | €1.50 | free  | €4.50  |

5. Open the party's **Bills**, and press "Add extra". Choose Breakfast, which is €12, set the
   quantity to 4, and save.
6. Press "Add bill", enter Acme as the payer, and save. Drag "Room Rialto" onto Acme's bill. Acme
   now owes **€1,120.00** for seven nights. Anna owes **€67.50**, which is €48.00 for breakfasts and
   €19.50 of tax.
7. Press "Mark as paid" on Anna's bill. Press "Print bills", and then "Print", for a sheet for each
   payer.
8. On **Monthly tax**, choose April 2027. It has **€13.50** to hand over, and May has the other
   **€6.00**. Print the summary, or download its nights as a CSV file, and press "Mark as handed
   over".

For your own house, enter your rates on Tax table. **House** has the letterhead, the prices of rooms
and extras, the seasons and the backups. The chart on Front desk shows each free night's price, and
you can press one to begin a party there. On a party's screen, "Move the dates…" gives it other
dates, and a night that you've picked lets you change rooms from that night on. A charge's menu can
move it, split a room among those who slept in it, or change a room's price.

## What is proved, and what is only tested

A rule that is **proved** has been shown to hold for every possible party and tax table. A rule that
is **only tested** has been tried on examples, and could still fail on another. The four promises
that matter most are proved: changing rooms never restarts a guest's count, reductions follow the
age on each night, every charge is on exactly one bill, and each night is in exactly one month.
Telling that two names are one person's is only tested. The next section gives every rule, and says
which kind it is.

The proofs are about the figures, and they stop where those are handed to the screen. All that's
drawn, printed, typed, dragged or saved is only tested, and so is that a form's edit reaches the
book. Nor do the proofs say that the page can't run out of memory, or meet a number that's too large
for it.

The tests work the page, and compare what it shows with amounts that were worked out by hand,
including those above. Others make random changes to a party and the price list, and compare every
bill and month with a second, plain calculation.

## The rules

Those in bold are ones that the owner has settled.

### The tax on a night

*Proved.* A guest's nights are numbered from their arrival without a break, and each has the same
number, reason and tax whatever rooms they sleep in. **Free nights count toward the limit,** so with
a limit of five, a child who turns ten on their sixth night pays nothing. **Each night goes by its
own period's rate, reductions and limit,** and the count goes on if the period changes. Nobody pays
for more nights of a stay than the table's highest limit. A period is refused only if another starts
on its day.

An age goes up on the birthday, and **someone born on 29 February gets older on 1 March** in a
common year. A night's tax is the rate less the largest reduction for that night's age, to the
nearest cent, with half a cent rounded up. A guest with no date of birth gets no reduction. The tax
is zero if there's no period, the guest is exempt or the limit is past, and it's never negative or
above the table's highest rate. A night is explained by its own age and period, and by the first of
these reasons that's true: no rate, an exemption, past the limit, an age reduction, the full rate.

*Only tested.* The words for those reasons and the mark on a birthday are only tested. A stay lasts
from 1 to 366 nights. A night with no rate is allowed, and pointed out. Only the guest form and
"Move the dates…" check a date of birth, so in a backup that was edited by hand, one that's after
the stay counts as age 0.

### One person's stays

**A night away restarts the count,** since that's entered as a new stay. Two stays "meet" if they
overlap, or if one begins on the day that the other ends.

*Proved.* While nobody has two stays that meet, each person's count goes on for as long as they
sleep here night after night, and no edit gives anyone two such stays. A guest is refused if their
stay would come to meet another of theirs, and is otherwise accepted if their rooms are the house's.
If a backup has two stays that meet, they're found, and can still be edited.

*Checked on every call.* Those proofs rest on two checks: that a new book has no stays that meet,
and that an edit to a party's bills, extras or name doesn't add or alter a guest.

*Only tested.* Two guests with one name are taken for the same person, unless their dates of birth
differ. Only a name's letters and digits count, with its words in any order, joined or apart, and
capitals and accents make no difference. So "Min-jun Kim" is "KIM MINJUN", but "Amy Lee" isn't "May
Lee". Other spellings, such as MUELLER for Müller, are different names, so someone who is entered
again with a misspelled name or another date of birth is counted afresh, with no warning.

Only the gaps that were typed show where a word ends, so "EvaBerg" and "BergEva" are each "Eva
Berg", but aren't taken for each other. Two names of some ten words or more, with exactly the same
letters, may be taken for one person's without every order being tried.

**A backup with two stays that meet is restored after a warning.** The page names the person and the
stays beforehand, and on every screen afterward. Both are taxed until one is mended, and their bills
can still be printed.

### The price of a room

A price is for the whole room, however many sleep in it.

*Proved.* **The shortest season counts,** of those that cover a night and price the room, and in a
tie the one that starts later. With none, the room's own prices apply. A weekend price is for Friday
and Saturday nights, and a season that has none keeps its own price then. A season that's properly
filled in is refused if another has its exact dates, and only then.

**A night's price is fixed when a party first takes that room for that night,** even if that was a
mistake. Each night that's slept has a price. A night that's added takes the list's price as it then
stands, and no other night does. One that's dropped and taken again has its earlier price. Editing
or removing a room or a season changes only the price list, and no bill is worked out from that. No
price changes a guest's tax, or the bill that it's on.

Only "Change the price…" alters a night's price or its source, and it leaves the other rooms alone.
It has three choices.

- An agreed price replaces all of the room's prices, even those of nights that were dropped, and
  holds for nights that are added later. It counts as set by hand.
- A price for some nights goes to just those in the range that the party then has in the room, and
  is refused only if there are none. A night that's added or taken again later doesn't get it.
- A return to the list prices the room's nights afresh, and forgets its agreed price and its dropped
  nights.

*Only tested.* A season is refused if it ends before it starts, or gives a room only a weekend
price, but it may price no room at all. A room that's removed is taken out of every season. On the
chart, a night is free if no party has the room for it, so a day of departure has a price. A double
booking is allowed, and pointed out. The prices that are shown on the chart, in "Change the price…"
and for a night that's picked are only tested too.

### Moving a party's dates

*Proved.* **A party moves as one.** Every arrival, departure and change of room moves by the same
number of days, later or earlier, or nothing changes. The first arrival is then the date that was
given, and the last departure is the one that was worked out for the form. The same date changes
nothing. Each guest keeps their number of nights, their room on each night of the stay, and their
payer. The party keeps its number, bills, payments, extras, split rooms and the record of where each
charge was moved, and nothing else in the book changes.

**The nights that the party already had aren't repriced,** whether it moves by less than its stay or
back to dates that it once had. So a price that was set for some nights stays with those dates, and
doesn't travel. New nights take the agreed price, or else the list's as it then stands.

New dates never have a guest arrive before their birth, or give anyone two stays that meet in a book
that had none. They're accepted if they're in the calendar, everyone has been born, no stays newly
meet and the rooms are the house's.

*Only tested.* Each charge is then on the same bill as before, and one Undo takes it all back. Dates
are refused if they'd run past the year 9999, or if a guest's stay would come to meet one of theirs
in another party. Which guest a refusal names is only tested too.

### Charges and bills

Bills aren't fiscal invoices, and have no VAT.

*Proved.* A guest is in their first room until a change, and then in that of the latest change. A
change lasts to the end of the stay, and leaves the earlier nights alone. Whole or split, a room's
charges add up to the party's prices for the nights on which any of them sleeps there, each night
once. An extra costs its price times its quantity, and a guest's tax is the sum of their nights.
Nothing is left out, and nothing is charged twice.

Each night of a room that isn't split *starts* on the bill of the first-listed guest who sleeps
there. The nights that start on one bill make one charge, called a *line*, and each night is in just
one line. Unless a line counts as moved, no bill pays more for the room than the price of the nights
on which its own guests slept there. In a split room, a night's shares add up to that night's price,
each is within a cent of an even share, and nobody has one for a night that they spent elsewhere.

Each charge is on one bill and no other. That's the one that it counts as moved to, or else the one
where its nights start, or else its guest's, or else the first. A guest whose bill is removed is on
the first. A bill's total, tax and balance follow from its own charges and payment, and the totals
add up to the party's rooms, extras and tax.

*Only tested.* Each line is moved by itself, but splitting, joining and changing the price apply to
the whole room. A share's odd cents go to the guests who are listed first. A line lists each run of
consecutive nights at one price, whatever the price came from, and a night away from the line starts
a new run. The order of a bill's charges, the sums that are spelled out for them and for the tax,
and the figures at the top of a party's screen are only tested too.

### Charges that were moved by hand

A charge stays where you moved it for as long as that bill exists. An edit can change the bill on
which a room's nights start, so a line has some limits.

*Proved.*

- An extra, a guest's tax or a share stays put when a guest is edited, or another bill is removed.
- A line stays put with those of its nights that still start on the same bill. It also stays put if
  its guests take all of it to another bill, through "Paid by" or a bill's removal, even with new
  dates, so long as it neither divides nor joins another.
- When a guest is removed, or their dates or rooms change, each moved night that's still slept in
  stays put. That's unless it joins another bill's line that has other nights, or the same edit
  gives its guest another bill and it goes with them. Nights that the same edit gives that line
  count as other nights, and those that were moved to the same bill don't.
- If a line goes because its guests change to other rooms, its move is kept. If it comes back, with
  nobody in the room new to its bill and no change of "Paid by", it has whatever move is still kept,
  unless all its nights have since been moved elsewhere.
- After an edit to a guest or a bill's removal, a line counts as moved only if it, the line that it
  replaces or all its nights had been moved there. The move of a line that has gone never catches
  one that arises as someone in the room comes to its bill, whether by "Paid by", by a bill's
  removal or as a new guest.

*Only tested.* If "Paid by" or a bill's removal takes only some of a line's nights to another bill,
they're a new line, and if that bill already has a line for the room, they join it. Nights that join
a line go where it is. Moved nights that stay put may show as two lines. Removing the samples counts
as removing their guests. Shares are new charges, so splitting a moved room sends them to their
guests, and joining them brings its lines back where they were put.

The move of a line that has gone is kept for its bill, so any of that bill's guests who changes to
the room finds it. It's forgotten when someone new to the bill brings a line, when the bill's last
guest is removed, or when an earlier-listed roommate takes over its nights along with the move.

### The month's tax

*Proved.* **Each night is in its evening's month** and no other, so the night of 31 January is
January's, whenever its bill is paid, and even if it never is. A month's total is the tax on its own
nights, and all the months come to the same as the tax on all the bills. A month's rows add up to
its tax and its nights, both by reason and by guest, and each row has just the nights of its own
reason and rate, or of its own guest. Settling a month's difference keeps the date and amount of
each earlier payment, and the payments add up to the new total.

*Only tested.* Nothing is locked when a month is handed over, or a bill is paid. The amount is
recorded, and a later change shows as a difference. A month's "Guests" counts stays, so someone who
comes twice is counted twice. The order of the rows, the CSV file, and which month and total a
handover is recorded with are only tested too.

### Editing and removing

*Proved.* Adding, editing or removing a party or a season keeps the others. Doing so to a guest, an
extra or a bill keeps the party's other guests, extras and payments as they were entered, and so
does splitting or joining a room. Charges are then worked out afresh, so another bill's total can
change. A bill can be removed unless it's the last or has a payment. A party can be removed unless
one of its bills has a payment. Removing a party, or the samples, leaves the payments of your own
parties as they were.

*Only tested.* A guest can be removed even if their party has paid. A removed party's stay number
isn't used again. The last 30 changes can be undone, until the page is reloaded or another tab
saves. Undo and restoring a backup put back a whole book, with the prices that it had. **They take
the stay numbers back too,** so a new party can get one that's already on a printed bill.

If another tab changes what an open form is editing, the form says so, and isn't saved until you
choose your own version. That replaces the other tab's, even if it has given a tax period another
first night.

### The sample house

*Proved.* Confirming the rates changes nothing else, and no other edit confirms them.

*Only tested.* Until the rates are confirmed, Tax table, Monthly tax and each party's screen say
that they began as examples and need checking, though that isn't printed. A confirmation is saved,
goes with a backup, and is taken back by Undo.

Made-up guests count in a month's figures and its CSV file, and its summary says so, on screen and
on paper, with the amount of their tax. "Remove the sample parties" removes them, whether or not
they've paid. A sample party that has a guest of any other name stays, with its bills and extras. If
no party is left, the stay numbers start again, and no month is marked as handed over.

### Saving, backups and older books

**There is no archive.** The browser holds about 5 MB, or at most some 5,400 parties like the
samples. Removing a party to make room changes its months' tax.

*Proved.* Any book that the page can open can be read as a backup.

*Only tested.* While a change can't be saved, every screen says so, and offers a backup that has it.
If the saved book can't be read, the page shows the sample, and House offers the old text, with any
others that were set aside before. A large one can leave no room to save, and the warning about
unsaved changes then points to it. It's discarded only if you agree, after an offer to download it,
and the book on screen is then saved. Undo doesn't bring it back.

A book or backup from an earlier version of the page still opens, as follows, but those versions
can't read a book that this one has saved.

- If it has one price for each of a party's rooms, that price counts as agreed.
- If it has a whole room as one charge, each bill keeps its total. Each of the room's lines is on
  the bill that had the room, as if it had been moved there.
- If it's from before rates could be confirmed, they count as confirmed, unless its front desk still
  offered "Remove the sample parties".

## For a programmer

Run `stet test` and `stet prove` after a change, and `stet accept` if you changed a type that's
saved. The code is in site/src.

| Where | What's there |
|-|-|
| rules/ | The rules and their claims, with no vars or views. Begin with book.stet, party.stet and guest.stet. A file whose name ends in `_proofs` has lemmas. |
| rules/tax, charges, bills, summary | These work out the nights' tax, then the charges, then the bills and the months. None of that is saved. |
| rules/moves_rules.stet | The five rules for a moved room. It says where their code and proofs are. |
| rules/model.tests | The plain model. It must call none of the rules, however alike they look. |
| desk.stet | The page's state, with saving and Undo. Every edit goes through its `change`. |
| views/ | The screens and forms, and their tests, whose shared steps are in the `_helpers.tests` files. checkout.tests follows the example above. |

In the code, a charge is *moved* to another bill, a party is *shifted* to other dates, a guest
*changes payer*, and only tax is *handed over*. The tax table has *periods*, and the price list has
*seasons*.

The page uses Stet's look, extra/sortable, extra/data_table, extra/undo, icons, the file button from
uploads, and the widgets dialog, menus, shortcuts, tabs, toasts and tooltips. It leaves these:

- It doesn't use extra/data_table for the printed sheets, which have nothing to sort or page, or for
  the nights and the room chart, where a room spans several days' columns.
- It asks about restoring a backup with `dialog.AlertDialog`, since `dialog.confirm` is dismissed
  when the file field is reset. The question about discarding an unreadable book is one too, since
  it has a third button.
- It doesn't use `editing.Draft`, which needs each form to draw its own `<form>`. These forms share
  one frame, which asks the owner to choose between two tabs' versions.
