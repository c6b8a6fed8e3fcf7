// The briefing before a search: the lost forms, the days and the rules.
import extra/tui { Frame }
import ./app { App }
import ./card
import ./household { everyone }
import ./layout
import ./paint { paper }
import ./story

pub fn draw(app: App, columns: Size, rows: Size) -> Frame {
  country = app.game.country()
  households = "{country.name}'s {country.total(everyone).with_commas()} households"
  (title, paragraphs) = match app.mode {
    :plain => ("ONE HOUSEHOLD IN MILLIONS", plain_rules(households, days_in_all(app)))
    :postbag => ("A POSTBAG OF THREE FORMS", postbag_rules(households, days_in_all(app)))
  }

  sheet = story.draw(app.mode, title, paper, card.smudged(app), paragraphs)
  layout.page_with(sheet, columns, rows, [
    ("Enter", "go to the map"),
    ("a", "almanac"),
    ("q", "quit"),
  ])
}

fn days_in_all(app: App) -> Text {
  allowed = app.game.days_allowed
  if app.chosen_days is some(chosen) and chosen < allowed {
    "You have {allowed} days, as {chosen} are too few for the clerk."
  } else {
    "You have {allowed} days in all."
  }
}

fn plain_rules(households: Str, days: Str) -> List<Text> {
  [
    "This form lost its address. Exactly one of {households} matches it. Deliver it before the count closes. {days}",
    "Zooming into a place takes a day, and divides its totals among smaller places. It's six zooms to a street, and a day to knock on a door. Going back is free. A place that you've paid for shows ✓, or ✗ once nothing untried in it has all three facts.",
    "A 0 for any of the three facts rules a place out. Of the rest, try the one that's strong in all of them and in the household's animal, which the almanac will help you guess.",
  ]
}

fn postbag_rules(households: Str, days: Str) -> List<Text> {
  [
    "Each form matches exactly one of {households}. The three live in one county, on three different streets. Deliver them all before the count closes. {days}",
    "A zoom takes a day, and so does a knock, six zooms down. Going back is free, and what you've paid for is paid for all three forms. Tab takes the next form in hand. A knock delivers whichever form matches, in hand or not.",
    "A 0 for any of a form's facts rules a place out for it. Try places strong in all three and in its smudged animal, which the almanac will help you guess. A paid place shows ✓, or ✗ once nothing untried in it has all three facts.",
  ]
}
