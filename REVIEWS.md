# Reviews

## 8 January 2027, at 0c61764

I read the rules, their claims and the views, and drove the page in Chromium, from the sample house
on 1 March 2027. New guests below have no date of birth, unless one is given.

I found nothing wrong in these:

- Moves to a day of birth, next to another stay of the same guest, over a change of the clocks in
  three time zones and to the last day of 9999, and with a double click, Undo, Redo and a reload.
- Dragging, printing, the move's form on a phone, the CSV's sum and a name like a formula in it,
  amounts typed in the English and Italian ways, and Ctrl+Z inside a form.
- Empty and cut-off backups, a cut-off saved book, and full storage, past midnight and with two tabs.
- Six guests who split a room for 366 nights, and a book of 5,000 parties. No step took much over 2 s.

### Bugs, worst first

**1. A room that was moved by hand leaves that bill when its first guest drops out.** Enter Anna in
Rialto from 1 to 5 April. Add Bea, with the same room and dates, on a new bill of her own. Add a
bill for Acme, move Rialto to it, and mark it paid. The bills are €16, €16 and €640. Now remove Anna.

- *Right:* Bea €16 and Acme €640, paid. It's the same room for the same four nights, and the line
  neither divides nor joins another. README.md says "Once a charge has been moved by hand, it stays
  there while that bill exists."
- *Seen:* Rialto is on Bea's bill, now €656, and Acme's is €0, with "To refund €640.00". The page
  says only "Anna was removed." Rialto leaves Acme's bill in the same way if Anna stays, but her
  room is changed to Campiello, whether or not she also gets another bill.

**2. Some apostrophes and separators in a name let a change of room restart the count.** Enter
"Luca D'Amico" in Rialto from 1 to 6 April. Enter a new party, "Luca D´Amico", in Altana from 6 to
9 April.

- *Right:* the second is refused, as it is with ‘ or ʼ, and his eight nights are taxed €20.
  README.md says that in a name "apostrophes, the order of the words and what's between them make no
  difference", and SPEC.md that changing rooms never restarts the count.
- *Seen:* it's accepted with no warning, its nights are numbered 1 to 3, and April's tax is €32.
  These pairs are accepted too, even with the same date of birth: "Luca D'Amico" with "Luca D\`Amico"
  or "Luca D' Amico", "Sean O'Brien" with "O BRIEN SEAN", "Eva Berg" with "BERG/EVA", and
  "Kim Min-jun" with "KIM MINJUN".

**3. A room that was never moved can land on another payer's bill.** Enter Anna in Rialto from 1 to
5 April. Add Bea in Rialto from 5 to 8 April, on a new bill of her own. Add a bill for Acme, and move
Bea's Rialto line, of €480, to it. Remove Bea: the bills of Anna, Bea and Acme are €656, €0 and €0.
Now edit Anna, and set "Paid by" to Bea.

- *Right:* €0, €656 and €0. Anna's line was never moved, and there's no other line for it to join.
  README.md says that a night "starts on the bill of the first-listed guest who sleeps there".
- *Seen:* €0, €16 and €640. Acme is billed for Anna's four nights.

### For the owner to decide

Each of these is as README.md says, but could put a wrong amount on a bill.

- **Should a move reprice the nights that the party already had?** Set the Okafors' night of 4 March
  to €0, raise Rialto to €200, and move them to 4 March. Their bill is €544: one night at €0, two at
  €160 and one at €200. By the ticket's "from the list as it now stands" it would be €824. README.md
  asks this too.
- **Should a moved room keep all its nights when one guest leaves early?** Start as in bug 1, and
  change Anna's departure to 2 April. Acme keeps one night and is owed €480, which goes on Bea's
  bill. Nothing points it out.
- **Should nights follow a moved line that they join?** Start as in bug 3, but keep Bea. When Anna
  is "Paid by" Bea, Acme's bill goes from €480 to €1,120.
- **Should a removed guest's extras go to the first payer?** Remove Astrid from the Moreau reunion.
  Her €120 water taxi goes on Claire's bill, without her name, though Astrid's bill is still there
  for Nils. The page says only that she was removed.
- **Should the page ask about a name that's nearly the same?** "Eva Berg" from 1 to 6 April and
  "Eva Burg" from 6 to 9 April are taxed €32, where one person would owe €20.

## 8 January 2027, a second look, at 1eda008

The code is the same, so bugs 1 to 3 still stand, and the numbers go on from them. I read the rules
and the views, and drove the released page in Chromium, from the sample house on 1 March 2027. I
looked most at the tax table, handovers, typing, and getting a saved book back.

I found nothing wrong in these:

- Some 5,000 random steps in two tabs at once. None raised an error, and in 690 comparisons the
  screen had the same figures as a freshly opened one.
- A killed browser, a frozen tab, going Back to a tab that had missed a save, a clock that was set
  back, and losing the network.
- Half-typed dates of birth, 30 February, two-digit years, amounts such as "1.200" and "€100" in an
  English and an Italian browser, and names with control characters, or with ł, ø, ı, đ or ß.
- Dragging by the keys, with an Undo or another tab's change midway, and double clicks on
  "Mark as handed over" and on a reduction's remove button.
- Bills printed to A4 in dark mode with a very long extra, a backup with a byte order mark, odd
  addresses, a first visit on 29 February or at the new year, and 60 guests with 60 bills.

### Bugs, worst first

Both are rare.

**4. A tax period is doubled, and its new rate stops early, if another tab has changed its first
night.** Open Tax table in two tabs. In the first, edit the High season of 1 February 2027 and type
a rate of 5, but don't save. In the second, change that period's first night to 1 March, and save.
Back in the first, press "Use mine instead" and Save.

- *Right:* one period, from 1 February at €5, so the Okafors' tax is €30. README.md says that the
  owner "chooses her own version", and the same steps on a season leave only hers.
- *Seen:* two High seasons, from 1 February at €5 and from 1 March at €4. The second is in force, so
  the Okafors' tax is €24, and every later night is taxed at €4. If she presses "Remove period" in
  the first tab instead, the page says "High season was removed.", but it's still in force.

**5. A good backup can't be restored for keeps over a large book that can't be read.** Restore a
book of 5,000 two-guest parties, which is 3.1 MB, and is saved without trouble. Damage it by cutting
the last character off the saved text in the browser's storage, and reload. The page says "Under
House, you can restore a backup". Restore the same backup.

- *Right:* the book is back, and still there after a reload, as it is with 3,000 parties. It's well
  within the 5 MB that README.md allows.
- *Seen:* "Your latest changes aren’t saved, since this browser’s storage is full or blocked", and
  after a reload it's the sample again. With 3 MB of unreadable text, even a new letterhead isn't
  saved. That text can be downloaded, but the page has no way to discard it.

### For the owner to decide

None of these breaks a rule in README.md, but each could cost money or a record.

- **Should a change of room warn that it wipes out a later one?** Pick Claire Moreau's night of
  23 February, choose Giardino by mistake, and choose Rialto again. The Down and Up keys do the
  same. Her move to Altana on 26 February is gone, and her bill is €1,956 in place of €1,476.
- **Should a company's room stay on its bill when it's split or changed?** Move the Okafors' Rialto
  to a new bill for Acme, and mark that paid. Split the room, and Acme is owed all €640. Or put both
  guests in Altana from 5 March: Acme is owed €320, and the family is billed €380 for Altana.
- **Should "Change the price…" on one payer's line reach another's paid bill?** Anna has Rialto from
  1 to 5 April, and has paid. Bea follows her in the same party until 8 April, on her own bill. From
  Bea's line, agree €100 a night, and Anna is owed €240. The form lists all seven nights, but not
  whose they are.
- **Should "Use mine instead" erase a payment?** Type an address on the Okafors' bill in one tab,
  and mark the bill paid in another. The form warns of a change, but doesn't say what it is. Choose
  your own version and save, and the €664 payment is gone.
- **Should "Unmark" ask first?** Hand over February's €98, and then settle a difference of €4. One
  click on "Unmark" erases both payments and their dates, without the "Put back" that other removals
  offer. Undo brings them back only until a reload.
- **Should the CSV mark made-up guests?** January's has six nights of the sample's Tanakas, with
  €16.80 of tax. The summary warns of them, but the file doesn't.
- **Should a passport's spelling count as the same name?** "Jörg Müller" from 1 to 6 April and
  "MUELLER JOERG" from 6 to 9 April, with the same date of birth, are taxed €32 and not €20.
