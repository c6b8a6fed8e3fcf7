# One Household in Millions

This is a search game for the terminal, in which you reason from totals. A census form has lost its address, and all that you can read on it is a beekeeper, three children and a houseboat. You have to find that household among some two million others, in an invented country, before the count closes.

    stet build                 # writes tmp/main
    tmp/main                   # plays a random country
    tmp/main 2027              # plays country no. 2027
    tmp/main --postbag         # plays a random postbag of three forms
    tmp/main --postbag 2027    # plays postbag no. 2027
    tmp/main --days 30         # gives you 30 days, in either kind of game

It needs a window of at least 80 by 20, and looks best with 24 rows or more and full color. The map's tints and the red warning about your days need color. Without it you can still play, since every total is also written out.

A plain game has one form, and gives you 11 days. Some countries give more, because of the office clerk: a simulated player who searches each country before you do, and can read only what you can. If the clerk needs 11 days or more, you get one more than the clerk.

## A first game
Run `tmp/main 2027`, and press Enter to leave the briefing. The clerk needs 11 days in this country, so you have 12. In a window of 80 by 20, you see this map, with its ledger of totals on the right:

     Find a beekeeper, three children and a houseboat     ●●●●●●●●●●●● 12 days left
     Calandy
                ▄▄▄▄▄▄▀▀█▄▄▄             7 provinces  bees  3 kids  boats     homes
         ▄▄▀▀▀▀▀       ▄▀  ▀▀▀█        ────────────────────────────────────────────
      ▄▄█▄       A    ▄▀      ▀▀▀█▄      Aldory      2,880  28,935      0   335,914
     ▀█  ▀█▄▄  2,880 ▄▀    Q      █      Quenania        0  58,277  2,913   372,152
      █     ▀▀▀█▄▄   █     0  ▄   █▄     Wendovia        0  39,053  2,606   355,302
      ▀█    W    ▀█▄ █▄   ▄▀▀▀▀▀█▄▄█     Pelenland   2,770  37,756  2,922   363,359
       ▀█   0      ▀▄▀▀▀▀▀ P       █     Noravia     5,791   9,910      0   344,484
        █          ▄▀    2,770     █     Kelemark    1,866   7,845  4,379   348,574
        █▀▀▀▀▀▀▀█▀██▄▄▄        ▄▄▄▄██    Tarnavia    8,645  15,167  4,206   342,575
      ▄▀        █     ▀▀▀▀▀█▀▀▀    ▀█  ────────────────────────────────────────────
      █     N   █         ▄▀  K     █    Calandy    21,952 196,943 17,026 2,462,360
     ▀█▄  5,791 █    T   ▄▀ 1,866  ▄▀
       ▀▀█▄     █  8,645▄▀         █
          █▄▄   █▄      █      ▄▄▄▀
            ▀▀▀▀▀█▄▄▄▄▄▄██▀▀▀▀▀
     beekeepers  █ none █████ most
     Aldory is a province of 335,914 households. Zooming in takes a day.
     ↑↓ place  ←→ tint  f fact  Enter zoom  Esc back  a almanac  ? help  q quit

Only Pelenland, Kelemark and Tarnavia have all three of the form's facts. These keys go straight to the household, and win in 7 days:

| Keys | Where they take you |
|-|-|
| `j` `j` `j` Enter | Pelenland, a province |
| `j` `j` `j` `j` Enter | Rookholt, a county |
| `j` `j` `j` `j` Enter | Nettlestead, a district |
| `j` `j` `j` `j` Enter | Inkworth, a parish |
| `j` Enter | Kilnwick, a ward |
| `j` Enter | Ginger Way, a street |
| `j` `j` `j` `j` `j` `j` Enter | No. 7, where the form is delivered |

## How to play
The map shows a place's seven parts, tinted by one fact, and the ledger beside it has their totals. Zooming in takes a day. Six zooms lead from the country through a province, a county, a district, a parish and a ward to a street, and knocking on a door takes one more. Going back is free, and so is going in again, which selects the row that you last had there. The count closes as soon as your last day is spent, unless that day won the game.

A 0 for any of the form's facts rules a place out, but a place can have all three in different households. The lost one is likeliest to be where all of its traits are common. That includes its animal, which is smudged on the form: the almanac shows which animals go with which facts. If you zoom in and no part has all three facts, you took a wrong turn.

A lead is an untried place or door that you've seen with all three facts. In the ledger and on the map, a place that you've paid for shows ✓ while a lead is left in it, at any depth, and ✗ once none is. Doors keep their ticks.

| Key | What it does |
|-|-|
| ↑ ↓, or k j | Select a place or a door |
| ← →, h l, or 1 to 4 | Tint the map by one of the ledger's columns |
| f, F | Put the next or the previous fact in the last column |
| Enter | Zoom in, or knock |
| Esc, Backspace | Go back |
| Tab | In a postbag, take the next undelivered form, on the map or in the almanac |
| a | Open the almanac |
| ? | Read the form and the rules again |
| n | Go on to the next country or postbag, once a game is over |
| q | Quit |

## The postbag
`--postbag` gives you three lost forms in one country, and 24 days for them all, or one more than the clerk needs if that's longer. The first is the usual form, with the beekeeper, and the other two vary with the number. The three households live in one county, on three different streets, so every form's totals help you find the county. After that, a wrong turn for one form may be the way to another.

You hold one form at a time, and Tab takes the next for free. The top line, the ledger's first three columns, the marks and the almanac follow the form in hand, and each form keeps its own tint and last column. At the top right, `[1] 2 ✓3` says that you hold the first form and have delivered the third.

A place or a door that you've paid for is paid for all three. A knock delivers whichever form the household matches, in hand or not, and you win with the third delivery.

## When the days run short
The days turn red when you have no more left than the best case: the fewest that the leads you've seen could take, with one lead for each undelivered form. Forms with the same lead may share its zooms down to a ward, but each needs its own street and door. So the best case starts at 7 days, or 11 in a postbag.

With fewer left than that, the top line says so, as in `5 days left, too few`. You can't win any more, but the game goes on until the last day, so you can still deliver what you can. A false lead counts toward the best case too, so a game may be lost before either warning shows.

## Choosing the days
`--days N` gives you N days in place of the usual deadline, for any whole number from 7 to 99, and is refused if it's given twice. It works with `--postbag` and with a number, in any order. It changes nothing else, and `n` starts the next number with the `--days` that you asked for.

You're never given fewer days than the clerk needs, so every game can still be won. If you ask for fewer, that game has just the clerk's days, and its briefing says that yours are too few for the clerk: `--days 7 2027` gives you 11.

## How the clerk searches
With just the clerk's days, you can be sure of winning by searching exactly as the clerk does.
1. Open the almanac, and find the animal whose three figures are all above ×1.0. That's the form's fourth fact.
2. On each map, consider the parts that have no 0 for the form's three facts, and no ✗.
3. Weigh each by the matches that it would have if its traits were mixed at random. With H households (the column "homes"), that's H × (trade ÷ H) × (children ÷ H) × (home ÷ H) × (animal ÷ H), where each word stands for the part's total of that fact.
4. Go into the part that weighs most, or the first of them if there's a tie. If there's no part to consider, go back.

In a postbag, the clerk takes the forms in order, and starts each from where the last was delivered. To weigh a province or a county, the clerk multiplies its weights for all three forms, delivered or not.

## What's proved
Everything in this list is proved for every country and every postbag, whatever days you choose. The proofs are about the game's rules, and take it that the program doesn't crash.
- The counts in smaller places add up exactly to the place that contains them, for every fact and every combination of facts. Each door has one household.
- Two searches of a country find the same places and counts at the same address, whatever was explored first and whichever form is in hand.
- A plain game has the usual form. A postbag has that and two more, and no two share a trade, a number of children or a home.
- Exactly one household matches each form, and only one door does. Knocking there while days remain delivers that form, once, and nothing else does. The game is won just when every form is delivered.
- Two other households have each form's trade and home, and both live on its household's street.
- A postbag's households live in one county, on different streets.
- On the map or in the almanac, Tab takes the next undelivered form, wrapping round, and so does delivering the one in hand. Nothing else changes the form in hand during a search.
- The game never gives a ✗ to a place where the household of the form in hand lives.
- Enter on the map costs one day for a new place or door, and none for one that's been visited. Every other key is free, and so are the almanac, the briefing and the tints. Nothing is paid for twice.
- The game never rates the days too few while you could still win, or red while you could win with a day to spare.
- The game turns to the report as soon as the last form is delivered or the last day is spent, and no sooner.
- The clerk, who has no deadline, always delivers every form.
- Without `--days`, you get 11 days (24 for a postbag), or one more than the clerk took if that's longer.
- With `--days N`, you get N days, or what the clerk took if that's longer. The country, its forms and the clerk's days are the same as without.
- The days are enough to go straight to each door, in any order, and deliver every form.
- `n` goes on to the next number, in the same kind of game and with the same `--days`.

## What the compiler checks
The clerk can't peek. All that it has is the desk in src/desk.stet, which gives the forms, which of them are delivered, the kind of parts on the map and their totals of single facts, and the almanac. Code in the clerk that reads the game behind the desk, or copies the desk to try a move for free, doesn't compile. The desk's totals are proved to be the parts' own, but the compiler doesn't stop an edit to that file from giving out more. Nobody but the clerk can spend a day in the search that sets the deadline.

## What's only tested
Nothing in this list is proved. Tests try it in some games.
- The command line and each key press are read correctly, and the game doesn't crash.
- The days are enough if you don't know the addresses and search as the clerk does, and the screen shows all that the clerk uses. A test's player, who can only read the screen and follows the clerk's rule, takes exactly the clerk's days in 30 countries, one of which takes 23, and in 12 postbags, one of which takes 33. In five games, those two among them, it also wins with just the clerk's days.
- The screen tells the truth. Tests read it back and compare it with the game: the ledger with its bars and marks, the map's labels and tints, the houses of a street, the status line and its color, the forms and the days, on and off the right trail and in windows from 80 by 20 to 200 by 60. They read the almanac, the briefing and the report too.
- A ✗ appears whenever it should.
- The top line shows the days as red, or too few, just when the leads that have been shown say so, as a slow model finds by trying every choice of leads. So neither depends on where you stand, which form you hold or where a household lives.
- The game that `n` opens has the same country and deadline as starting that number afresh.
- Only a total of 0 is gray, in full color, in 256 colors and in 16.
- The parts of a place are of about the same size, and each has room on the map.
- Days that the briefing calls too few for the clerk really are, and the whole briefing fits the smallest window.
- Weighing the totals pays. The clerk finishes within 11 days in at least four countries out of five, and within 24 in at least three postbags out of four. In either game, a player who only avoids zeros does so in fewer than one in three.
- The almanac points to one animal for each form, and it's the household's.
- Each key selects the row or the tint that it should. Each place keeps its row and each form its tint, and keys are ignored in a window that's too small.
