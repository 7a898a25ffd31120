# Guesthouse bills and visitor tax

A checkout desk for a Venetian guesthouse. It works out the visitor tax for each guest and night,
says why, and sends rooms, extras and tax to the right payer. It has no server, and keeps everything
in the browser. It's written in Stet, whose pages are experimental, and has been tried only in
Chromium.

    stet run        # serves it at http://127.0.0.1:8080
    stet prove      # proves the claims
    stet test       # runs the tests
    stet release    # writes site/dist, for a host that serves index.html at every address

## Using it

A first visit shows a sample house. **Its tax rates are examples, so enter your own,** and then
confirm them on Tax table.

- **Front desk** has a chart of the rooms, with each free night's list price, and a list of the
  parties. Press "New party", or a free night on the chart.
- **A party's guests** each have their own dates, rooms and payer. Each night is a window, lit if
  it's taxed. Pick one to see why and what its room costs, or to change rooms from that night on.
- **"Move the dates…"** takes a whole party to a new first arrival, later or earlier.
- **A party's bills** stand side by side. Drag a charge from one to another. A charge's menu can
  move it too, split a room among those who slept in it, or change a room's price: for all its
  nights, for some, or back to the list's. Then print them, and mark them paid.
- **Monthly tax** has the summary to print and hand over, and its nights as a CSV file.
- **Tax table** has a row for each period, with its rate, age reductions and most nights taxed.
- **House** has the letterhead, the price lists with their weekend prices and seasons, and backups.

The last 30 changes can be undone, until the page is reloaded or another tab saves.

## Rules that the owner has settled

- **Free nights count toward the limit.** With a limit of five, a child who turns ten on their sixth
  night pays nothing.
- **A night away restarts the count,** since that's entered as a new stay.
- **Each night goes by its own period's** rate, reductions and limit. If the table changes during a
  stay, the count goes on.
- **Each night is in its evening's month.** The night of 31 January is January's, whenever its bill
  is paid, and even if it's never paid.
- **Someone born on 29 February gets older on 1 March** in a common year.
- **A backup with a double stay is restored after a warning.** The page names the person and the
  stays before it's restored, and on every screen afterward. Both are taxed until one is mended, and
  their bills can still be printed.
- **A night's price is fixed when a party first takes that room for that night,** even if that was
  by mistake and the list has changed since. A night that's added later takes the list's price as it
  then stands, and one that's dropped and taken again has its earlier price. Only "Change the
  price…" changes it.
- **The shortest season counts,** of those that cover a night and price the room, and in a tie the
  one that starts later. With none, the room's own prices apply. A weekend price is for Friday and
  Saturday nights, and a season that has none keeps its own price then.
- **A party moves as one.** Every arrival, departure and change of room moves by the same number of
  days, or none does. New nights are priced from the list as it stands, unless a price is agreed,
  and a price for some nights doesn't travel. The party keeps its number, bills, payments, extras,
  split rooms and moved charges. A date that has a guest arrive before their birth is refused.
- **Moving a party doesn't reprice the nights that it already had.** If it moves by less than its
  stay, or back to dates that it once had, those nights keep their prices, even ones set by hand.
  "Return to the price list" prices them afresh.
- **Restoring an older backup, or Undo, takes the stay numbers back with it.** So a new party can
  get one that's already on a printed bill.
- **There is no archive.** The browser holds about 5 MB, or at most some 5,400 parties like the
  samples. Removing a party to make room changes its months' tax.

## The rules, and what's proved

The rules are in site/src/rules, which has no vars or views. The proofs cover every input for which
the code returns. They don't say that it can't overflow or run out of memory. Below, "the book" is
all that the page saves, and two stays "meet" if they overlap, or one begins on the day that the
other ends.

### Changing rooms never restarts a guest's count

- **Proved.** Nights are numbered from the arrival without a break. Each has the same number, reason
  and tax whatever rooms the guest sleeps in. Nobody pays for more nights of a stay than the table's
  highest limit.
- **Proved.** While nobody in the book has two stays that meet, each person's count goes on for as
  long as they sleep here night after night, and no edit gives anyone two such stays. A guest is
  refused if their stay would meet another of theirs, and is otherwise accepted if their rooms are
  the house's.
- **Proved.** Any book that the page can open can be read as a backup. If it has two stays that
  meet, they're found, and can still be edited.
- **Checked on every call.** An edit to a party's bills, extras or name doesn't add or alter a
  guest, and a new book has no stays that meet. The proofs above rest on those two checks.
- **Only tested.** Which names are the same person's (see "Other rules that you'd notice"). Someone
  who is entered again with a misspelled name or another date of birth is counted afresh, with no
  warning. The warnings about stays that meet are only tested too.

### Reductions follow the age on each night

- **Proved.** An age goes up on the birthday. A night's tax is its period's rate, less the largest
  reduction for that night's age, to the nearest cent. It's zero if the guest is exempt, the limit
  is past or there's no period. It's never negative, or above the table's highest rate.
- **Proved.** A night is explained by the guest's age and the tax period on that night. The reason
  given is the first of these that's true: no rate, an exemption, past the limit, an age reduction,
  the full rate.
- **Only tested.** The words for all that, and the mark on a birthday.

### A night keeps its price

- **Proved.** A night's list price is that of the shortest season that covers it and prices the
  room, or in a tie the later one, or else the room's own. It's the weekend price on a Friday or a
  Saturday, if that season or room has one.
- **Proved.** Each night on which anyone sleeps in a room has a price. When a guest is entered or
  edited, those of their nights that have no price yet get the list's, and no other night does.
- **Proved.** No edit to a party but "Change the price…" alters a night's price or its source, even
  if the night has been dropped. Editing or removing a room or a season changes nothing but the
  price list, and no bill's figures are worked out from that.
- **Proved.** An agreed price goes to every night, now or later. A price for some nights goes to
  just the party's nights in that range, and is refused only if there are none. A return to the list
  gives each night its list price, and forgets the rest. Each leaves the other rooms alone.
- **Proved.** No room price changes a guest's tax, or the bill that it's on.
- **Proved.** A season that's properly filled in is refused if another has its exact dates, and
  only then. Adding, editing or removing one keeps the others.
- **Only tested.** That a season is refused if it ends before it starts, or gives a room only a
  weekend price, and that an older book's prices count as agreed. So are the prices shown on the
  chart, in "Change the price…" and for a night that's picked.
- **Only tested.** That Undo and restoring a backup put back a whole book, with the prices that it
  had.

### A party moves as one

- **Proved.** Every guest's arrival, departure and changes of room move by the same number of days,
  or nothing changes. The party's first arrival is then the date that was given, and its last
  departure is the one that was worked out for the form. The same date changes nothing.
- **Proved.** Each guest keeps their number of nights, and has the same room on each night of their
  stay, counted from the arrival.
- **Proved.** A move changes no other party, and nothing else in the book. The party keeps its
  number, bills, payments, extras and split rooms, each guest's payer, and the record of where each
  charge was moved.
- **Proved.** If the party already had a price for a room on some date, even an agreed one, that
  price stands. Its other nights get the list's price.
- **Proved.** No move has a guest arrive before their date of birth, or gives anyone two stays that
  meet in a book that had none. A move is accepted if everyone has been born, no stays newly meet,
  its dates are in the calendar and its rooms are the house's.
- **Only tested.** That each charge is then on the same bill as before, which guest a refusal names,
  and that one Undo takes the move back.

### Every charge is on exactly one bill

- **Proved.** A guest is in their first room until a change, and then in that of the latest change.
  A change of room lasts to the end of the stay, and leaves the earlier nights alone.
- **Proved.** Whole or split, a room's charges add up to the party's prices for the nights on which
  any of them sleeps there, each night once. A night's shares add up to its own price, each is
  within a cent of an even share, and nobody has one for a night that they spent elsewhere.
- **Proved.** Each night of a room that isn't split starts on the bill of the first-listed guest who
  sleeps there. The nights that start on one bill make one charge, called a line, and each night is
  in just one line. Unless a line counts as moved, no bill pays more for the room than the price of
  the nights on which its own guests slept there.
- **Proved.** An extra is charged at its price times its quantity, and a guest's tax at the sum of
  their nights. Nothing is left out, and no two charges are for the same thing.
- **Proved.** Each charge is on one bill and no other. That's the one that it counts as moved to, or
  else the one where its nights start, or else its guest's, or else the first. A bill's total, tax
  and balance follow from its own charges and payment, and the bills' totals add up to the party's
  rooms, extras and tax.
- **Proved.** An extra, a guest's tax or a share of a room that was moved stays on that bill when a
  guest is edited, or some other bill is removed.
- **Proved.** A room's line that was moved stays put too, with those of its nights that still start
  on the same bill as before. All of it stays put when its guest gets another bill and takes the
  line along, even with new dates, so long as the line neither divides nor joins another.
- **Proved.** When a guest is removed, or their dates or rooms change, each moved night that's still
  slept in stays on the bill that it was moved to. That's unless it joins another bill's line that
  has other nights, or the same edit gives its guest another bill and it goes with them.
- **Proved.** After an edit to a guest or a bill's removal, a line counts as moved only if it, the
  line that it replaces or all its nights had been moved there. The move of a line that has gone
  never catches one that arises as someone in the room comes to its bill.
- **Proved.** If a line goes because its guests change to other rooms, its move is kept. If it comes
  back with no newcomer, and nobody's "Paid by" changes, it has whatever move is still kept, unless
  all its nights have since been moved elsewhere.
- **Only tested.** When else the move of a line that has gone is kept or forgotten, and that a book
  which was saved when a room was one charge keeps each bill's total.
- **Only tested.** Who gets a share's odd cent, the order of a bill's lines, the runs and sums that
  are spelled out in a line's details and in the working of the tax, and the figures at the top of a
  party's screen.

### Each taxed night is in exactly one month

- **Proved.** Each night of each guest is in its own month and no other, and a month's total is the
  tax on its own nights.
- **Proved.** The totals of all the months come to the same as the tax on all the bills. That's what
  was billed, whether or not it has been paid.
- **Proved.** A month's rows add up to its tax and its nights, both by reason and by guest, and each
  row has just the nights of its own reason and rate, or of its own guest.
- **Proved.** Settling a month's difference keeps the date and amount of each earlier payment, and
  the payments add up to the new total.
- **Only tested.** The order of the rows, the CSV file, which month and total a handover is
  recorded with, and how much of a month is said to be made up.

### An edit leaves the rest alone

- **Proved.** Adding, editing or removing a guest, an extra or a bill keeps the party's other
  guests, extras and payments as they were entered. So does splitting or joining a room. Charges are
  then worked out afresh, so another bill's total can change.
- **Proved.** Adding, editing or removing a party keeps the other parties.
- **Proved.** A bill can be removed unless it's the last or has a payment, and a period is refused
  only if another starts on its day.
- **Proved.** A party can be removed unless one of its bills has a payment. Removing the samples, or
  any other party, leaves the payments of the owner's own parties as they were.
- **Proved.** Confirming the rates changes nothing else, and no other edit confirms them. The
  notice, and which older books count as confirmed, are only tested.

### Where the proofs stop

They stop at the figures that the views are given. All that's drawn, printed, typed, dragged or
saved is only tested, and so are Undo, the use of several tabs, and that a form's edit reaches the
book. The page tests compare what's shown with figures that were worked out by hand.
rules/model.tests makes random changes to a party and to the price list, and after each one compares
every bill's charges and every month's tax with a plain model that calls none of the rules.

## Other rules that you'd notice

- A room's price is for the whole room.
- A season is refused if it ends before it starts, has another's exact dates, or gives a room only a
  weekend price. It may price no room at all. A room that's removed is taken out of every season.
- An agreed price replaces all of the room's earlier prices, even those of nights that were dropped,
  and holds for nights that are added later. It's shown as set by hand.
- A price for some nights goes to those that the party has in the room at the time, and is refused
  if there are none. A night in that range that's added, or taken again, later doesn't get it.
- A return to the list prices the room's nights afresh, and forgets its agreed price and its dropped
  nights.
- A price for some nights stays with those dates when the party moves. It applies if they still have
  the room then, or move back.
- A move is refused if a guest's stay would come to overlap or touch one of theirs in another party,
  since that would restart their count. So is one that would run past the year 9999.
- In a book that was saved when a party had one price for a room, that price counts as agreed. That
  earlier version of the page can't read a book with a party that this one has saved.
- A whole room's line lists each run of consecutive nights at one price, whatever the price came
  from. A night away from the line starts a new run.
- On the chart, a night is free if no party has the room for it, so a day of departure has a price.
- A split room shares each night's own price evenly, and odd cents go to the guests who are listed
  first.
- Each night of a room that isn't split starts on the bill of the first-listed guest who sleeps
  there. The nights that start on one bill make one line, which is moved by itself. Splitting,
  joining and changing the price apply to the whole room.
- Any other charge starts on its guest's bill, or else on the first. A guest whose bill is removed
  is on the first.
- Once a charge has been moved by hand, it stays there while that bill exists, within the limits
  below. A room's shares are new charges, so splitting a room that was moved sends them to their
  guests. Joining them brings its lines back where they were put.
- A room's line that was moved stays put when its guests' dates change, and when all its nights come
  to start on another bill, through "Paid by" or a bill's removal. If only some do, they're a new
  line. If that bill already has a line for the room, they join it.
- When a guest is removed, or their dates or rooms change, nights of a moved line that come to start
  on another bill stay where they were moved. They may show as two lines. **There's one limit: if
  that other bill has a line with other nights of the room, they join it,** and go where it is.
  Nights that the same edit gives it count as other nights, and those that were moved to the same
  bill don't. Removing the samples goes by this rule too.
- A guest who's put back in a room finds its line where it had been moved. But a line that arises
  through "Paid by", a bill's removal or a new guest doesn't take on the move of one that has gone,
  and that move is then forgotten. It's also forgotten when the last guest on its bill is removed,
  or when an earlier-listed roommate takes over its nights along with the move. Until then it's kept
  for the bill, so any of that bill's guests who changes to the room finds it.
- A book that was saved when a whole room was one charge opens with the same totals. Each of the
  room's lines is on the bill that had the room, as if it had been moved there. That earlier version
  of the page can't read a book that this one has saved.
- A guest with no date of birth gets no age reduction. Half a cent of tax rounds up.
- Two guests with one name are taken for the same person, unless their dates of birth differ.
  Only a name's letters and digits count, with its words in any order, joined or apart. Capitals and
  accents make no difference. So "Min-jun Kim" is "KIM MINJUN", but "Amy Lee" isn't "May Lee".
  **Other spellings, such as MUELLER for Müller, are different names.**
- Only the gaps that were typed show where a word ends, so "EvaBerg" and "BergEva" are each "Eva
  Berg", but aren't taken for each other. Two names of some ten words or more, with exactly the same
  letters, may be taken for one person's without every order being tried.
- A month's "Guests" counts stays, so someone who comes twice is counted twice.
- Only the guest form and a move check a date of birth. In a backup that was edited by hand, one
  that's after the stay counts as age 0.
- A stay lasts from 1 to 366 nights.
- A double booking, or a night with no rate, is allowed and pointed out.
- Nothing is locked when a bill is paid or a month is handed over. The amount is recorded, and a
  later change shows as a difference.
- If another tab changes what an open form is editing, the form says so, and isn't saved until the
  owner chooses her own version. That replaces the other tab's, even if it has given a tax period
  another first night. A version of the page from before periods had ids can't read a book that this
  one has saved.
- While a change can't be saved, every screen says so and offers a backup that has it.
- If the saved book can't be read, the page shows the sample, and House offers the old text, with
  any others that were set aside before. A large one can leave no room to save, and the warning
  about unsaved changes points to it. It's discarded only if you agree, after an offer to download
  it, and the book on screen is then saved. Undo doesn't bring it back.
- Removing the samples removes their made-up guests. A sample party stays if it has a guest of any
  other name, with its bills and extras.
- Made-up guests count in a month's figures and its CSV until they're removed. Its summary says so,
  on screen and on paper, with the amount of their tax.
- A party can't be removed while any of its bills has a payment. Its guests can be, and "Remove the
  sample parties" takes the samples whether or not they've paid.
- Until the rates are confirmed, Tax table, Monthly tax and each party's screen say that they began
  as examples and need checking. That isn't printed. A confirmation is saved, goes with a backup,
  and is taken back by Undo.
- A book that was saved before rates could be confirmed counts as confirmed, unless its front desk
  still offered "Remove the sample parties".
- Bills aren't fiscal invoices, and have no VAT.

## Stet's parts

The page uses the look, extra/sortable, extra/data_table, extra/undo, icons, the file button from
uploads, and the widgets dialog, menus, shortcuts, tabs, toasts and tooltips. It leaves these:

- extra/data_table for the printed sheets, which are fixed documents with nothing to sort or page,
  and for the nights and the room chart, where a room spans several days' columns.
- `dialog.confirm` for restoring a backup, since it's dismissed when the file field is reset. That
  question is a `dialog.AlertDialog`. So is the one about discarding an unreadable book, which has
  a third button.
- `editing.Draft`, which merges two people's edits. It needs each form to draw its own `<form>`,
  and these share one frame, which asks the owner to choose between two tabs' versions.
