# Notes

## Open questions about the spec
- Is the form the same in every game? Taken as yes: it always lists a beekeeper, three children and a houseboat. The country, and so the address, is what changes.
- Are the days "enough" for someone who knows the address, or for someone who has to search? Taken as both. See the last two rules below.
- What can the player know about which traits go together? The spec doesn't say, so the form has a fourth line, the household's animal, which is smudged. An almanac of national figures lets the player work it out.

## Rules that must always hold
1. The counts in smaller places add up exactly to the place that contains them, for every fact, right down to front doors.
2. A place is the same whatever order I explore in, and however often I come back.
3. Exactly one household in the country matches the whole form, and I win by delivering to that door and no other.
4. I'm charged one day for zooming into a new place or knocking on a door, and never for anything else.
5. The days that I'm given are enough to go straight to the door and deliver the form.
6. They're also enough for someone who can only read the totals that I can.

## Other rules
