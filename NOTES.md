# Notes

## Open questions about the spec
None.

## Rules that must always hold
1. The counts in smaller places add up exactly to the place that contains them, for every fact, right down to front doors.
2. A place is the same whatever order I explore in, however often I come back, and whichever form is in hand.
3. Each form matches exactly one household in the country, and is delivered once, at that door and no other. I win when every form is delivered, and only then.
4. I'm charged one day for zooming into a new place or knocking on a new door, and never for anything else. It's then paid for, for every form.
5. The days that I'm given are enough to deliver every form, both by going straight to each door and for someone who can only read what I can.
6. A ✗ never marks a place where the household of the form in hand lives.
7. The days are never red while I could still win with a day to spare, and never "too few" while I could still win. Both warnings go only by totals that I've been shown, and not by where I stand or which form I hold, so they never give an address away.

## Other rules
These are the ones that neither SPEC.md nor README.md gives.
- A game's number is from 0 to 4294967295, and a random one is below a million. A number's postbag isn't set in its plain game's country.
- In a postbag's country, the facts on all three forms are rare, even farmers or cottages, and nobody with one form's trade lives in another form's home. Two forms may have the same animal.
- Streets vary in size more than other places do, by chance, and most have 10 to 35 households.
- The map and the ledger only give totals of single facts, and the almanac only has national figures.
- The tint shows each part's total against the largest on the map, and not its share of households.
- Each label on the map has its name and its total on its own part, though a long one may overhang. If a part is in pieces, a zoom frames the largest.
- The best case may choose leads in different counties. It counts nothing for the way back to a lead, and just one day for a form whose lead is a door.
- The top line always has the whole form. Its dots, one for each day, are left out if the longest form would crowd them, so "too few" may take their place.
- The selection doesn't depend on the form: Tab keeps the selected row or animal, and a place has the row that I last had there, whichever form I held.
- While a door that I've knocked on is selected, the status line says who lives there, or else which form it got. The second is in the green of a delivered form's tick, and no other status line is green.
- Esc leads from the almanac to the map, even if it was opened in the briefing.
- The report gives each form's address and animal, and the clerk's days, whether it was delivered or not. A postbag's also gives my days, and the day of each delivery.
- Nothing is saved, and `q` quits without asking.
- In a window that's too small, the game asks for a larger one, and only `q` and the terminal's own keys (such as Ctrl-C) work.
