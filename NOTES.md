# Notes

## Open questions about the spec
- Is the form the same in every game? Taken as yes: it always lists a beekeeper, three children and a houseboat. The country, and so the address, is what changes.
- Are the days "enough" for someone who knows the address, or for someone who has to search? Taken as both. See the last two rules below.
- What can the player know about which traits go together? The spec doesn't say, so the form has a fourth line, the household's animal, which is smudged. An almanac of national figures lets the player work it out.
- Are there "none to spare" by what the player knows, or by the true address? Taken as by what the player knows, since otherwise the color of the days would tell a true lead from a false one. So on a false lead the days may not be red though the game is already lost.
- Where should Esc lead from an almanac that was opened in the briefing? Taken as the map, as from any other. It could return to the briefing instead.
- Should a game end once it can't be won? Taken as no, since that would give the trail away. The count only closes when the days are spent.

## Rules that must always hold
1. The counts in smaller places add up exactly to the place that contains them, for every fact, right down to front doors.
2. A place is the same whatever order I explore in, and however often I come back.
3. Exactly one household in the country matches the whole form, and I win by delivering to that door and no other.
4. I'm charged one day for zooming into a new place or knocking on a door, and never for anything else.
5. The days that I'm given are enough to go straight to the door and deliver the form.
6. They're also enough for someone who can only read the totals that I can.

## Other rules
- A game has 11 days, or one more than the clerk needs if that's longer. The clerk always tries the untried part that would have the most matches if its traits were mixed at random, and goes back when every untried part has a 0 for one of the form's facts.
- The count closes as soon as the last day is spent, unless it was spent on the right door.
- The days turn red when there are none to spare, even if the nearest lead is the right one. A lead is an untried place or door that I've seen with all three facts, and the way back to it is free. So the color doesn't depend on where I stand, and doesn't give the address away.
- A wrong door says who lives there. Knocking on it again is free.
- The tint shows each part's total against the largest on the map, and not its share of households. A total of 0 is gray and no other is, even on a terminal with only 256 colors or 16.
- The parts of a place have about equal numbers of households, however common bees and boats are there. Streets vary more, by chance, and most have 10 to 35.
- Each label on the map has its name and its total on its own part, though a long one may overhang. If a part is in pieces, a zoom frames the largest.
- The map and the ledger only give totals of single facts. The almanac only has national figures, and is free to read.
- Two other beekeepers live on houseboats, both on the lost household's street, with other numbers of children.
- The report gives the address and the clerk's days, whether the form was delivered or not.
- A country's number is from 0 to 4294967295, and a random one is below a million. `n` goes to the next number.
- Nothing is saved, and `q` quits without asking.
- In a window that's too small, the game asks for a larger one, and every key but `q` and the terminal's own (such as Ctrl-C) is ignored.
