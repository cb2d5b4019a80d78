# Notes

## Rules that must always hold
1. Every letter that wasn't withdrawn is in exactly one tray, with its changes made, and no other
   letter is.
2. Every letter is in a tray that serves its address, so none is mailed to an address that the
   tariff's codes don't match. A `?` matches one digit, or one of the tariff's `code_characters` if
   it gives them.
3. No tray claims a discount with fewer letters than its minimum.
4. No tray holds more letters or more weight than it can.
5. A tray that neither loses, gains nor changes a letter keeps its label and its rates. If no
   change touches a tray, its letters keep their prices, even those that it lends to another.
6. The statement charges each letter once, on the line for its tray's level and its weight step, and
   what was paid plus the balance, or less the refund, is the amended postage plus the fee. What was
   paid is the amount on the receipt, if that's given, and otherwise the tray list's postage.
7. Staff who follow the instructions end up with the trays that the statement describes.
8. A valid mailing with valid changes gets an answer, unless its postage is too large to add up.
9. Letters don't move up from an area if one of its trays has room for them, or if enough of them to
   meet its minimum would fit in a tray.
10. Every line of a tray list or of the changes that isn't empty is read as a row of its own, or the
    file is refused.
11. The command accepts no id, name or postal code that the report would print with a character
    replaced by U+FFFD.
12. No top-up borrows more than half of the tray's minimum, rounded down.
13. Where an area's letters all weigh the same, each of its undersized groups is short by no more
    than that limit, and its other trays have enough spare letters for all of them, none of those
    groups' letters moves to a broader area. A group may have moved up from a narrower area. A loose
    letter, which is a single one that has left its tray, isn't a group, and nor is an emptied tray.
14. Each letter's rows in the account add up to its amended price, or 0 if it's withdrawn, less its
    price paid. So the account's rounding is less than a cent, either way.
15. The account, the withdrawal fee and the amount on the receipt never alter the instructions,
    trays or statements.

## Other rules that a user would notice
Input:
- A tray list that already breaks a rule is refused, even if the changes would put it right.
- One change that can't be made refuses them all. That's an unknown letter, a new address that no
  area serves, or pages that make a letter too heavy for every weight step or for an empty tray.
- A letter's extra pages add up, and its last address counts. Only that one has to be served, but
  the command refuses a control character in any of them.
- A withdrawal cancels the letter's earlier changes, and may be repeated. Any other change after it
  is refused.
- Ids, names and postal codes are compared exactly. Postal codes are ASCII, and 20001-1234 is served
  only if an area lists a code of that length.
- A price, a weight or the fee's percent may be written in quotes.

Repacking:
- A letter whose tray no longer serves it starts again from its own narrowest area. Any other
  changed letter starts in its tray, and may then be moved like the rest, as when it's lent.
- An overweight tray gives up its heaviest letters, which also start again from their own areas.
- An undersized group or a loose letter is merged whole into a tray for its area, or topped up to
  the minimum. Failing that, the lighter letters of all that are left are pooled, if they make a
  tray. The others fill what room the area's trays have, and the rest move up to the parent area.
- A top-up first uses loose letters and those of smaller groups. If that would break rule 13, no
  group in the area gives letters to another's top-up.
- A top-up may then borrow, within rule 12's limit, from the spare letters of trays with the same
  label, even untouched ones. It never borrows from a tray of another area.
- An undersized group only moves to broader areas, even if a narrower tray serves it and has room.
- A group keeps its tray when it moves up, unless it's merged. New trays are named new-1, new-2 and
  so on, skipping any id that's in the tray list.

Money:
- The tray list's postage and each letter's price paid are worked out from the rates, so those have
  to be the ones that it was paid at.
- Each statement's total is rounded once, to the cent, with halves up. The balance or refund is
  worked out from the rounded totals, so the postage of several amendments in a row doesn't drift.
- The withdrawal fee goes by the withdrawn letters' prices, even if the receipt shows less than the
  fee. It's in neither statement, and a later amendment neither refunds it nor charges it again.
- An account is refused if a line of its tables is too large to add up, at over 900 trillion.

Output:
- The account is written first, then the saved list, then the report. A failure stops the rest, and
  leaves what was already written. If either output's name can't even be looked up, neither is
  written.
- An instruction puts quotes around a name that has a space, a comma or a quote in it, and doubles
  any quote.
- The report puts commas in large counts and amounts.
