# Notes

## Open questions about the spec
- Should rule 13 also cover an area whose letters don't all weigh the same? One extra page there can
  still cost two short trays a discount that loans would keep. It's left so, since the owner asked
  that mailings outside the rule keep their answers.

## Rules that must always hold
1. Every letter that wasn't withdrawn is in exactly one tray, with its changes made, and no other
   letter is.
2. Every letter is in a tray that serves its address.
3. No tray claims a discount with fewer letters than its minimum.
4. No tray holds more letters or more weight than it can.
5. A tray that neither loses, gains nor changes a letter keeps its label and its rates. If no
   change touches a tray, its letters keep their prices, even those that it lends to another.
6. The statement charges each letter once, on the line for its tray's level and its weight step, and
   what was paid plus the balance, or less the refund, is the amended postage plus the fee. What was
   paid is the amount on the receipt, if that's given, and otherwise the tray list's postage.
7. Staff who follow the instructions end up with the trays that the statement describes.
8. A valid mailing with valid changes gets an answer, unless its postage is too large to add up.
9. Letters don't move up from an area if one of its trays has room for them, or if enough of them to
   meet its minimum would fit in a tray.
10. No letter is mailed to an address that the tariff's codes don't match. A `?` matches one digit,
    or one of the tariff's `code_characters` if it gives them.
11. The command accepts no id, name or postal code that the report would print with a character
    replaced by U+FFFD.
12. No top-up borrows more than half of the tray's minimum, rounded down.
13. Where an area's letters all weigh the same, each of its undersized groups is short by no more
    than that limit, and its other trays have enough spare letters for all of them, none of those
    groups' letters moves to a broader area.
14. Each letter's rows in the account add up to its amended price, or 0 if it's withdrawn, less its
    price paid. So the account's rounding is less than a cent, either way.
15. Neither the account nor the withdrawal fee alters the instructions, trays or statements.
16. The amount on the receipt never alters the instructions, trays or statements.
17. Every line of a tray list or of the changes that isn't empty is read as a row of its own, or the
    file is refused.

## Other rules that a user would notice
Trays:
- A minimum counts one tray, and not all of an area's trays or the mailing as a whole.
- A tray's capacity is both a number of letters and a weight, so an extra page can overfill it.
- A tray list that already breaks a rule is refused, even if the changes would put it right.

Changes:
- One change that can't be made refuses them all. That's an unknown letter, a new address that no
  area serves, or pages that make a letter too heavy for every weight step or for an empty tray.
- A letter's extra pages add up, and its last address counts. Only that one has to be served.
- A withdrawal cancels the letter's earlier changes, and may be repeated. Any other change after it
  is refused.

Repacking:
- A changed letter stays in its tray if that still serves it. Otherwise it starts again from its own
  narrowest area.
- An overweight tray gives up its heaviest letters, which start again in the same way.
- An undersized group is merged whole into a tray for its area, or topped up to the minimum. Failing
  that, the lighter letters of all such groups are pooled, if they make a tray. The others fill what
  room the area's trays have, and the rest move up to the parent area.
- A top-up uses other displaced letters first. It may then borrow, within rule 12's limit, from the
  spare letters of trays with the same label, even untouched ones. Their price stays the same.
- Those displaced letters include the smaller groups', unless that would break rule 13. Then no group
  in the area gives letters to another's top-up.
- In rule 13, a group may have moved up from a narrower area. A single letter that has left its tray
  isn't a group, and nor is a tray that has been emptied.
- An undersized group only moves to broader areas, even if a narrower tray serves it and has room.
- Letters are never taken from a tray of another area to save a discount.
- A group keeps its tray when it moves up, unless it's merged. New trays are named new-1, new-2 and
  so on, skipping any id that's in the tray list.

Money and files:
- The withdrawal fee is the tariff's share of what was paid for the withdrawn letters, rounded once,
  to the cent, with halves up. No other saving bears a fee. It goes by those letters' prices, even
  if the receipt shows less than the fee.
- Like a price or a weight, the fee's percent may be written in quotes.
- The fee isn't postage. It's in neither statement nor the account, and a later amendment neither
  refunds it nor charges it again.
- The tray list's postage and each letter's price paid are worked out from the rates, so those have
  to be the ones that it was paid at.
- Each statement's total is rounded once, to the cent, with halves up. Without `--paid`, the balance
  or refund is the difference between the rounded totals, with the fee added, so the postage of
  several amendments in a row doesn't drift.
- Ids, names and postal codes are compared exactly, apart from spaces around a CSV cell. Postal codes
  are ASCII, and 20001-1234 is served only if an area lists a code of that length.
- An instruction puts quotes around a name that has a space, a comma or a quote in it, and doubles
  any quote.
- The command refuses a control character even in an address that a later change replaces.
- A file that's cut short, or changes that are run twice, needn't be noticed.
- `--save` and `--account` refuse to replace an input file, or to name the same file as each other.
- The account is written first, then the saved list, then the report. A failure stops the rest, and
  leaves what was already written. If either output's name can't even be looked up, neither is
  written.
- The account's tables in the report put commas in large numbers, as the statement does.
- "Why the postage changed" goes by the tray list, and has no line for the receipt.
- The heading "Repacking by tray" stays when repacking changed no price.
- An account is refused if a line of its tables is too large to add up, at over 900 trillion.
