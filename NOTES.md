# Notes

## Open questions about the spec
- **Is a group one tray, or all of an area's trays?** Here it's one tray. If an area's trays were
  counted together, a withdrawal from one could cost an untouched tray its rate, which the spec
  forbids. For the same reason there's no minimum for the mailing as a whole.
- **What if the tray list already breaks a rule?** An untouched tray that's below its minimum can't
  both keep its rate and lose its discount. The list is refused, and the tray is named.
- **Is a withdrawn letter refunded in full?** Here it is, with no fee. What was paid is worked out
  from the tray list and the rates, so the rates have to be the ones that it was paid at.
- **What is a tray's capacity?** Here it's a number of letters and a weight, so an extra page can
  overfill a tray as well as raise the letter's price.

## Rules that must always hold
1. Every letter that wasn't withdrawn is in exactly one tray, with its changes made, and no other
   letter is.
2. Every letter is in a tray that serves its address.
3. No tray claims a discount with fewer letters than its minimum.
4. No tray holds more letters or more weight than it can.
5. A tray that neither loses, gains nor changes a letter keeps its label and its rates.
6. The statement charges each letter once, at its tray's rate, and what was paid plus the balance,
   or less the refund, is the amended postage.
7. Staff who follow the instructions end up with the trays that the statement describes.
