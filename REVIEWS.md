# Reviews

## 8 January 2027, at 0c61764

I read the rules, their claims and the views, and drove the page in Chromium, from the sample house
on 1 March 2027. New guests below have no date of birth, unless one is given.

I found nothing wrong in these:

- Moves to a day of birth, next to another stay of the same guest, over a change of the clocks in
  three time zones and to the last day of 9999, and with a double click, Undo, Redo and a reload.
- Dragging, printing, the move's form on a phone, the CSV's sum and a name like a formula in it,
  amounts typed in the English and Italian ways, and Ctrl+Z inside a form.
- Empty and cut-off backups, a cut-off saved book, and full storage, past midnight and with two tabs.
- Six guests who split a room for 366 nights, and a book of 5,000 parties. No step took much over 2 s.

### Bugs, worst first

**1. A room that was moved by hand leaves that bill when its first guest drops out.** Enter Anna in
Rialto from 1 to 5 April. Add Bea, with the same room and dates, on a new bill of her own. Add a
bill for Acme, move Rialto to it, and mark it paid. The bills are €16, €16 and €640. Now remove Anna.

- *Right:* Bea €16 and Acme €640, paid. It's the same room for the same four nights, and the line
  neither divides nor joins another. README.md says "Once a charge has been moved by hand, it stays
  there while that bill exists."
- *Seen:* Rialto is on Bea's bill, now €656, and Acme's is €0, with "To refund €640.00". The page
  says only "Anna was removed." Rialto leaves Acme's bill in the same way if Anna stays, but her
  room is changed to Campiello, whether or not she also gets another bill.

**2. Some apostrophes and separators in a name let a change of room restart the count.** Enter
"Luca D'Amico" in Rialto from 1 to 6 April. Enter a new party, "Luca D´Amico", in Altana from 6 to
9 April.

- *Right:* the second is refused, as it is with ‘ or ʼ, and his eight nights are taxed €20.
  README.md says that in a name "apostrophes, the order of the words and what's between them make no
  difference", and SPEC.md that changing rooms never restarts the count.
- *Seen:* it's accepted with no warning, its nights are numbered 1 to 3, and April's tax is €32.
  These pairs are accepted too, even with the same date of birth: "Luca D'Amico" with "Luca D\`Amico"
  or "Luca D' Amico", "Sean O'Brien" with "O BRIEN SEAN", "Eva Berg" with "BERG/EVA", and
  "Kim Min-jun" with "KIM MINJUN".

**3. A room that was never moved can land on another payer's bill.** Enter Anna in Rialto from 1 to
5 April. Add Bea in Rialto from 5 to 8 April, on a new bill of her own. Add a bill for Acme, and move
Bea's Rialto line, of €480, to it. Remove Bea: the bills of Anna, Bea and Acme are €656, €0 and €0.
Now edit Anna, and set "Paid by" to Bea.

- *Right:* €0, €656 and €0. Anna's line was never moved, and there's no other line for it to join.
  README.md says that a night "starts on the bill of the first-listed guest who sleeps there".
- *Seen:* €0, €16 and €640. Acme is billed for Anna's four nights.

### For the owner to decide

Each of these is as README.md says, but could put a wrong amount on a bill.

- **Should a move reprice the nights that the party already had?** Set the Okafors' night of 4 March
  to €0, raise Rialto to €200, and move them to 4 March. Their bill is €544: one night at €0, two at
  €160 and one at €200. By the ticket's "from the list as it now stands" it would be €824. README.md
  asks this too.
- **Should a moved room keep all its nights when one guest leaves early?** Start as in bug 1, and
  change Anna's departure to 2 April. Acme keeps one night and is owed €480, which goes on Bea's
  bill. Nothing points it out.
- **Should nights follow a moved line that they join?** Start as in bug 3, but keep Bea. When Anna
  is "Paid by" Bea, Acme's bill goes from €480 to €1,120.
- **Should a removed guest's extras go to the first payer?** Remove Astrid from the Moreau reunion.
  Her €120 water taxi goes on Claire's bill, without her name, though Astrid's bill is still there
  for Nils. The page says only that she was removed.
- **Should the page ask about a name that's nearly the same?** "Eva Berg" from 1 to 6 April and
  "Eva Burg" from 6 to 9 April are taxed €32, where one person would owe €20.
