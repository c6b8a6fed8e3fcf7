# One Household in Millions

A search game for the terminal. A census form has lost its address, and all that you can read on it is a beekeeper, three children and a houseboat. Find that household among some two million others before the count closes.

    stet build        # writes tmp/main
    tmp/main          # plays a random country
    tmp/main 2027     # plays country no. 2027

It needs a window of at least 80 by 20, and looks best with 24 rows or more and full color.

## How to play
The map shows a place's seven parts, tinted by one fact, and the ledger beside it has their totals. Zooming in takes a day. Six zooms lead from the country through a province, a county, a district, a parish and a ward to a street, and knocking on a door takes one more. Going back is free, and so is going in again.

A 0 for any of the form's facts rules a place out, but a place can have all three in different households. The lost one is likeliest to be where all of its traits are common. That includes its animal, which is smudged on the form: the almanac shows which animals go with which facts. If you zoom in and no part has all three facts, you took a wrong turn.

| Key | What it does |
|-|-|
| ↑ ↓, or k j | Select a place or a door |
| ← →, h l, or 1 to 4 | Tint the map by one of the ledger's columns |
| f, F | Put the next or the previous fact in the last column |
| Enter | Zoom in, or knock |
| Esc, Backspace | Go back |
| a | Open the almanac |
| ? | Read the form and the rules again |
| n | Go on to the next country, once a game is over |
| q | Quit |

## What's proved
These hold for every country. They're about calls that return: that the game never crashes is only tested.
- The counts in smaller places add up exactly to the place that contains them, for every fact and every combination of facts. Each door has one household.
- Two searches of a country find the same places and counts at the same address, whatever was explored first.
- Exactly one household matches the form, and only one door does. Knocking there while days remain wins, and nothing else does.
- A zoom or a knock costs one day the first time and none after that. Going back is free.
- Going straight to the door delivers the form within the days allowed.

## What's only tested
- The days are also enough for someone who has to search. Before each game, a simulated clerk searches the country by its totals and almanac, and you get more days than the clerk took. A test's player, who can only read the screen, wins 25 games out of 25.
- Weighing the totals pays. The clerk finishes within 11 days in at least four countries out of five, and a player who only avoids zeros does so in fewer than one in three.
- The almanac points to one animal, and it's the household's.
- All that's drawn, including the numbers on the screen and the shapes on the map, and what each key does.
