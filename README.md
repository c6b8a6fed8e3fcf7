# One Household in Millions

A search game for the terminal. A census form has lost its address, and all that you can read on it is a beekeeper, three children and a houseboat. Find that household among some two million others before the count closes.

    stet build                 # writes tmp/main
    tmp/main                   # plays a random country
    tmp/main 2027              # plays country no. 2027
    tmp/main --postbag         # plays a random postbag of three forms
    tmp/main --postbag 2027    # plays postbag no. 2027
    tmp/main --days 30         # gives you 30 days, in either kind of game

It needs a window of at least 80 by 20, and looks best with 24 rows or more and full color.

## How to play
The map shows a place's seven parts, tinted by one fact, and the ledger beside it has their totals. Zooming in takes a day. Six zooms lead from the country through a province, a county, a district, a parish and a ward to a street, and knocking on a door takes one more. Going back is free, and so is going in again, which selects the row that you last had there.

A 0 for any of the form's facts rules a place out, but a place can have all three in different households. The lost one is likeliest to be where all of its traits are common. That includes its animal, which is smudged on the form: the almanac shows which animals go with which facts. If you zoom in and no part has all three facts, you took a wrong turn.

A lead is an untried place or door that you've seen with all three facts. A place that you've paid for shows ✓ while a lead is left in it, at any depth, and ✗ once none is. Doors keep their ticks.

| Key | What it does |
|-|-|
| ↑ ↓, or k j | Select a place or a door |
| ← →, h l, or 1 to 4 | Tint the map by one of the ledger's columns |
| f, F | Put the next or the previous fact in the last column |
| Enter | Zoom in, or knock |
| Esc, Backspace | Go back |
| Tab | In a postbag, take the next undelivered form, on the map or in the almanac |
| a | Open the almanac |
| ? | Read the form and the rules again |
| n | Go on to the next country or postbag, once a game is over |
| q | Quit |

## The postbag
`--postbag` gives you three lost forms in one country, and 24 days for them all, or more if the totals are misleading. The first is the usual form, and the other two vary with the number. The three households live in one county, on three different streets, so every form's totals help you find the county. After that, a wrong turn for one form may be the way to another.

You hold one form at a time, and Tab takes the next for free. The top line, the ledger's first three columns, the marks and the almanac follow the form in hand, and each form keeps its own tint and last column. At the top right, `[1] 2 ✓3` says that you hold the first form and have delivered the third.

A place or a door that you've paid for is paid for all three. A knock delivers whichever form the household matches, in hand or not, and you win with the third delivery.

## When the days run short
The days turn red when you have no more left than the best case: the fewest that the leads you've seen could take, with one lead for each undelivered form. Forms with the same lead may share its zooms down to a ward, but each needs its own street and door. So the best case starts at 7 days, or 11 in a postbag.

With fewer left than that, the top line says so, as in `5 days left, too few`. You can't win any more, but the game goes on until the last day, so you can still deliver what you can.

## Choosing the days
`--days N` gives you N days in place of the usual deadline, for any whole number from 7 to 99, and is refused if it's given twice. It works with `--postbag` and with a number, in any order. It changes nothing else, and `n` starts the next number with the same `--days`.

You're never given fewer days than the office clerk needs, who reads the same totals as you, so every game can still be won. If you ask for fewer, that game has just the clerk's days, and its briefing says so: `--days 7 2027` gives you 11.

## What's proved
These hold for every country and every postbag, whatever days you choose. The proofs cover the game's rules. That the command line and each key press are read correctly, that the screen shows the truth and that the game never crashes are only tested.
- The counts in smaller places add up exactly to the place that contains them, for every fact and every combination of facts. Each door has one household.
- Two searches of a country find the same places and counts at the same address, whatever was explored first and whichever form is in hand.
- A plain game has the usual form. A postbag has that and two more, and no two share a trade, a number of children or a home.
- Exactly one household matches each form, and only one door does. Knocking there while days remain delivers that form, once, and nothing else does. The game is won just when every form is delivered.
- Two other households have each form's trade and home, and both live on its household's street.
- A postbag's households live in one county, on different streets.
- Tab takes the next undelivered form, wrapping round, and so does delivering the one in hand. Nothing else changes the form in hand.
- A ✗ never marks a place where the household of the form in hand lives. That it appears when it should is only tested.
- Enter on the map costs one day for a new place or door, and none for one that's been visited. Every other key is free, and so are the almanac, the briefing and the tints. Nothing is paid for twice.
- The days are never rated too few while you could still win, and never red while you could win with a day to spare. That the warnings appear when they should, and that the top line shows that rating, are only tested.
- The report appears as soon as the last form is delivered or the last day is spent, and no sooner.
- A simulated clerk searches the country before each game, with no deadline, and always delivers every form.
- Without `--days`, you get 11 days (24 for a postbag), or one more than the clerk took if that's longer.
- With `--days N`, you get N days, or what the clerk took if that's longer. The country, its forms and the clerk's days are the same as without.
- The days are enough to go straight to each door, in any order, and deliver every form. That they're enough if you don't know the addresses, and search as the clerk does, is only tested.
- `n` goes on to the next number, in the same kind of game and with the same `--days`. That it has the same country and deadline as starting that number afresh is only tested.

## What the compiler checks
The clerk can't peek. All that it has is the desk in src/desk.stet, which gives the forms, which of them are delivered, the kind of parts on the map and their totals of single facts, and the almanac. Code in the clerk that reads the game behind the desk, or copies the desk to try a move for free, doesn't compile. The desk's totals are proved to be the parts' own, but the compiler doesn't stop an edit to that file from giving out more. Nobody but the clerk can spend a day in the search that sets the deadline.

## What's only tested
- The screen shows all that the clerk uses. A test's player, who can only read the screen and follows the clerk's rule, takes exactly the clerk's days in 30 countries, one of which takes 23, and in 12 postbags, one of which takes 33. In five games, those two among them, it also wins with just the clerk's days.
- The screen tells the truth. Tests read it back and compare it with the game: the ledger with its bars and marks, the map's labels and tints, the houses of a street, the status line and its color, the forms and the days, on and off the right trail and in windows from 80 by 20 to 200 by 60. They read the almanac, the briefing and the report too.
- Only a total of 0 is gray, in full color, in 256 colors and in 16.
- The parts of a place are of about the same size.
- The days are red, or too few, just when the leads that have been shown say so, as a slow model finds by trying every choice of leads. So neither depends on where you stand, which form you hold or where a household lives.
- Days that the briefing calls too few for the clerk really are, and the whole briefing fits the smallest window.
- Weighing the totals pays. The clerk finishes within 11 days in at least four countries out of five, and within 24 in at least three postbags out of four. In either game, a player who only avoids zeros does so in fewer than one in three.
- The almanac points to one animal for each form, and it's the household's.
- Which row a key selects and which tint it chooses, that each place keeps its row and each form its tint, that keys are ignored in a window that's too small, and that each part has room on the map.
