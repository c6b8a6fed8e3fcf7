import random

test "neighbors have short names with different initials" (style: Style, seed: Int) {
  var rng = random.new(seed)
  names = invent(style, 7, "Marovia", edit rng)
  expect Set.of(names.map(name => name[0])).size == 7
  expect names.all(name => name.size <= 12 and not name.starts_with("M"))
}

test "no name that can be invented has a letter three times in a row" {
  (stems, endings) = each((land_stems, land_endings), (town_stems, town_endings))
  for stem in stems {
    for ending in endings {
      name = (stem + ending).lower_ascii()
      for letter in name.chars { expect not name.contains("{letter}".repeat(3)) }
    }
  }
}
