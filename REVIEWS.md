# Reviews

## 2027-01-07, at 371e1a3 (after `--days`)
No bug found.

### What I tried
- The built program in a terminal of 80 by 20: the ticket's seven cases, and the green line in full color, 256 colors and 16. Also knocking again on a delivered door, delivering a form that isn't in hand, losing with one form delivered, keys in a report, `n` twice, `n` after country 4294967295, resizing between 1 by 1 and 500 by 150 in a game, and odd values of `--days`.
- The rest used a caller that isn't committed. In 200,000 countries and 150,000 postbags, each form's door was found within the clerk's days, and the almanac pointed to just its household's animal. The clerk needed at most 23 days, or 34 in a postbag (no. 146894).
- Every street of 400 countries and 600 postbags: no panic, no empty street, and none with more than 51 doors.
- The briefing with `--days 7`, and the top and status lines on the way to each door, in 1,000 countries and 600 postbags: nothing is cut off at 80 by 20.
- 600 games of random keys, with random days and windows, each played to its report: no panic, and on a sample of their screens the days, the selected row and the sums were the game's.

### For the owner to decide
README.md or NOTES.md gives the first four as rules, so I don't count them as bugs.
1. **A tight `--days` often isn't what you get.** The ticket says N days, but the game gives the clerk's if those are more (the open question in NOTES.md). That happens in 84% of countries with `--days 7` and 39% with `--days 9`, and in 67% of postbags with `--days 18`. `--days 7 2027` says "You have 11 days in all, as 7 are too few", though rows 4, 5, 5, 5, 2 and 2 and door 7 win it in 7. Should a player get N days whenever going straight would fit in them?
2. **Red says little in a tight postbag.** `--postbag --days 21 2024` is red before the first move, though it can be won in 15 days and the clerk needs 16. So is every postbag of 21 days or fewer, which is the tighter game that the ticket asks for. Should the zooms that the forms may share be counted once?
3. **A lost game can go on with no warning.** With `--days 8 2000`, going into all seven provinces leaves 1 day for a route of 6, and the game goes on. NOTES.md adds that on a false lead the days may not even be red.
4. **With just the clerk's days, following the clerk's rule leaves no day to spare.** The briefing only says to try the place that's "strong" in the facts, and the exact weighing is only in NOTES.md. So a player who weighs a close call another way can lose a game whose days were raised to be enough. The usual deadline always has one more.
5. `--days ten --days 9 2000` starts a game of 9 days. The last `--days` counts, and an earlier bad one isn't refused.

### What's called proved
No claim says that `n` opens the next number's country. In a copy where `n` raised the number but replayed the old country with its old days, `stet prove` passed, and a test failed. The committed code is right.

## 2027-01-07, at 21af593 (a second look)
No bug found. The five points above still stand. What README.md calls proved wasn't checked again.

### What I tried
- Odd input to the built program at 80 by 20: Esc followed at once by another key, LF, CR LF and the keypad's Enter, a paste that holds Enters and a `q`, bad UTF-8, Alt and function keys, mouse reports, and keys typed while the window is too small. None spent a day wrongly or jammed the keys.
- The terminal: Ctrl-Z and `fg` bring back the same screen, SIGTERM puts the terminal back, closing it ends the game, and piped input or output is refused with a message. The game can be played with `TERM=dumb`, `TERM=vt100` or `LANG=C`. A burst of 1,000 keys at 250 by 70 took under 2 seconds.
- Postbag no. 2024 at 80 by 20: Tab in the almanac, and the report after a win and after a loss with `--days 7`. Also country numbers such as `+5`, `007`, `0x10`, 4294967296 and an empty one, and `--days=9`.
- With a caller that isn't committed, 48,000 maps from all six levels, on and off the right trail, each in four tints and six windows from 80 by 20 to 200 by 50: no panic, no labels that touch, and every name and total on its own part.
- With the same caller, every place on the way to each door in 100,000 countries and 100,000 postbags, and every place in 250 of each: above the streets, no part is twice the size of another in its place, and streets have 3 to 55 doors.

### For the owner to decide
No rule forbids either of these, so I don't count them as bugs.
1. **Holding Enter down spends days.** Enter leaves the briefing, zooms and knocks, so 30 of them at the start of country 2027 go down the first row to a wrong door, and use 7 of its 12 days. It stops there, since knocking again is free.
2. **With `NO_COLOR=1`, the map's tints and a street's houses don't show.** The game can still be played from the ledger, which has every total.
