test "the selection wraps around, and comes back to the place that was left" {
  var app = App(1)
  app.move_selection(-1)
  expect app.selected == 6
  app.visit_selected()
  expect app.game.address == [6] and app.selected == 0
  app.zoom_out()
  expect app.game.address == [] and app.selected == 6
}

test "any fact can tint the map" {
  var app = App(1)
  fact = each(all_facts)
  app.choose_fact(fact)
  expect app.tint() == fact and app.columns()[..3] == form_facts
}

test "stepping through the spare facts goes both ways" {
  var app = App(1)
  app.step_spare_fact(1)
  expect app.tint() == :animal(:cat)
  app.step_spare_fact(-2)
  expect app.tint() == :home(:cottage)
}
