# Notes

## Open questions about the spec
None.

## Rules that must always hold
1. The counts in smaller places add up exactly to the place that contains them, for every fact, right down to front doors.
2. A place is the same whatever order I explore in, however often I come back, and whichever form is in hand.
3. Each form matches exactly one household in the country, and is delivered once, at that door and no other. I win when every form is delivered, and only then.
4. I'm charged one day for zooming into a new place or knocking on a new door, and never for anything else. It's then paid for, for every form.
5. The days that I'm given are enough to go straight to each door and deliver every form.
6. They're also enough for someone who can only read what I can.
7. A ✗ never marks a place where the household of the form in hand lives.
8. The days are never red while I could still win with a day to spare, and never "too few" while I could still win.
9. Both warnings go only by totals that I've been shown, and not by where I stand or which form I hold. They never give an address away.

## Other rules
- The plain game's form, which is also a postbag's first, always lists a beekeeper, three children and a houseboat. A postbag's other two vary with its number, and no two of its forms share a trade, a number of children or a home.
- Each form's animal is smudged, and the almanac points to just that one. Two forms may have the same animal.
- A postbag's three households live in one county, on three different streets.
- In a postbag's country, the facts on all three forms are rare, even farmers or cottages, and nobody with one form's trade lives in another form's home.
- Without `--days`, a plain game has 11 days and a postbag 24, or one more than the clerk needs if that's longer.
- With `--days N`, from 7 to 99, a game has N days, or just what the clerk needs if that's longer, and its briefing then says that N are too few for the clerk. It changes nothing but the deadline.
- A lead for a form is an untried place or door that I've seen with all three of its facts. The clerk takes the forms in order, each from where the last was delivered. Of the parts that are leads or have one left in them, the clerk always tries the one that would have the most matches if its traits were mixed at random, and goes back when there's none. For a province or a county, the clerk multiplies the matches of all the forms.
- The count closes as soon as the last day is spent, unless that delivered the last form. A game that can't be won any more goes on until then, even once its days are too few, so that I can deliver what I can.
- The best case is the smallest total over every way to choose one lead for each undelivered form, whichever counties the leads are in. Forms that choose the same lead share the zooms from it down to a ward. Each form then counts a day for its own street and a day for its door, or just the door if that's its lead. The way back to a lead is free.
- The days are red when I have no more left than the best case, and "too few" when I have fewer. On a false lead, neither may show though the game is already lost.
- The top line always has the whole form. Its dots, one for each day, are left out if the longest form would crowd them, so "too few" may take their place.
- A place that I've paid for shows ✗ in place of ✓, in the ledger and on the map, when no lead for the form in hand is left in it at any depth. Doors keep their ticks.
- Going into a place again selects the row that I last had there, whichever form I held.
- Tab, on the map or in the almanac, takes the next undelivered form, and keeps the selected row or animal. Each form has its own tint and last column.
- A knock delivers whichever form the household matches, in hand or not. If it was in hand, the next undelivered one comes to hand. While that door is selected, the status line says which form it got, in the green of a delivered form's tick. No other status line is green.
- Esc leads from the almanac to the map, even if it was opened in the briefing.
- A wrong door says who lives there. Knocking on it again is free.
- The tint shows each part's total against the largest on the map, and not its share of households. A total of 0 is gray and no other is, even on a terminal with only 256 colors or 16.
- The parts of a place have about equal numbers of households, however common bees and boats are there. Streets vary more, by chance, and most have 10 to 35.
- Each label on the map has its name and its total on its own part, though a long one may overhang. If a part is in pieces, a zoom frames the largest.
- The map and the ledger only give totals of single facts. The almanac only has national figures, and is free to read.
- Two other beekeepers live on houseboats, both on the lost household's street, with other numbers of children. A postbag's other households each have two such neighbors too, with their trade and their home.
- The report gives each form's address and animal, and the clerk's days, whether it was delivered or not. A postbag's also gives my days, and the day of each delivery.
- A country's number is from 0 to 4294967295, and a random one is below a million. `n` goes to the next number, in the same kind of game and with the `--days` that I asked for, even if the last game had to give more. A number's postbag isn't set in its plain game's country.
- Nothing is saved, and `q` quits without asking.
- In a window that's too small, the game asks for a larger one, and every key but `q` and the terminal's own (such as Ctrl-C) is ignored.
