# Guesthouse bills and visitor tax

A checkout desk for a Venetian guesthouse. It works out the visitor tax for each guest and night,
says why, and sends rooms, extras and tax to the right payer. It has no server, and keeps everything
in the browser. It's written in Stet, whose pages are experimental, and has been tried only in
Chromium.

    stet run        # serves it at http://127.0.0.1:8080
    stet prove      # proves the claims
    stet test       # runs the tests
    stet release    # writes site/dist, for a host that serves index.html at every address

## Using it

A first visit shows a sample house. **Its tax rates are examples, so enter your own.**

- **Front desk** has a chart of the rooms and a list of the parties. Press "New party", or a free
  night on the chart.
- **A party's guests** each have their own dates, rooms and payer. Each night is a window, lit if
  it's taxed. Pick one to see why, or to change rooms from that night on.
- **A party's bills** stand side by side. Drag a charge from one to another. A charge's menu can
  move it too, or split a room among those who slept in it. Then print them, and mark them paid.
- **Monthly tax** has the summary to print and hand over, and its nights as a CSV file.
- **Tax table** has a row for each period, with its rate, age reductions and most nights taxed.
- **House** has the letterhead, the price lists and backups.

The last 30 changes can be undone, until the page is reloaded or another tab saves.

## Open questions

The brief doesn't settle these. The page does what's said here, so check it against the local rules.

- **Do free nights count toward the limit?** They do. With a limit of five, a child who turns ten on
  their sixth night pays nothing.
- **Does a night away restart the count?** It does, since that's entered as a new stay.
- **What if the table changes during a stay?** Each night goes by its own period's rate, reductions
  and limit, and the count goes on.
- **Which month is the night of 31 January in?** January, whenever its bill is paid, and even if
  it's never paid.
- **When does someone born on 29 February get older?** On 1 March, in a common year.

## The rules, and what's proved

The rules are in site/src/rules, which has no vars or views. The proofs cover every input for which
the code returns. They don't say that it can't overflow or run out of memory.

| Rule | Proved | Only tested |
|-|-|-|
| Changing rooms never restarts a guest's count | Nights are numbered from the arrival without a break. Each has the same number, reason and tax whatever rooms the guest sleeps in. Nobody pays for more nights of a stay than the table's highest limit. | The page refuses to enter the same person again for a stay that meets their first. |
| Reductions follow the age on each night | An age goes up on the birthday. A night's tax is its period's rate, less the largest reduction for that night's age, to the nearest cent. It's zero if the guest is exempt, the limit is past or there's no period. It's never negative, or above the table's highest rate. | The reason that's given for a night. |
| Every charge is on exactly one bill | Each charge is on one bill and no other, and the bills' charges add up to the party's. No two charges are for the same thing. Every guest's tax and every extra has a charge, and every room that's slept in has a price. | Which rooms and nights are charged, each charge's amount, and which bill a charge starts on. |
| Each taxed night is in exactly one month | Each night of each guest is in its own month and no other. The months add up to the tax on all guests' nights. | A month's subtotals, by reason and by guest. |

All that's drawn, printed, typed, dragged or saved is only tested. The page tests compare what's
shown with figures that were worked out by hand, and rules/model.tests compares the totals with a
plain model after random changes to a party.

## Other rules that you'd notice

- A room's price is for the whole room. A party keeps the price at which it took the room.
- A split room is shared evenly each night, and odd cents go to the guests who are listed first.
- A charge starts on its guest's bill, or else on the first. A whole room goes with the first guest
  who's listed in it. Once a charge has been moved by hand, it stays there while that bill exists.
- A guest with no date of birth gets no age reduction. Half a cent of tax rounds up.
- Two guests with one name are taken for the same person, unless their dates of birth differ.
- A stay lasts from 1 to 366 nights.
- A double booking, or a night with no rate, is allowed and pointed out.
- Nothing is locked when a bill is paid or a month is handed over. The amount is recorded, and a
  later change shows as a difference.
- Bills aren't fiscal invoices, and have no VAT.

## Stet's parts

The page uses the look, extra/sortable, extra/data_table, extra/undo, icons, the file button from
uploads, and the widgets dialog, menus, shortcuts, tabs, toasts and tooltips. It leaves these:

- extra/data_table for the printed sheets, which are fixed documents with nothing to sort or page,
  and for the nights and the room chart, where a room spans several days' columns.
- `dialog.confirm` for restoring a backup, since it's dismissed when the file field is reset. That
  question is a `dialog.AlertDialog`.
