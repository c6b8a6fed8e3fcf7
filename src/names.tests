import random

test "neighbors have short names with different initials" (style: Style, seed: Int) {
  var rng = random.new(seed)
  names = invent(style, 7, "Marovia", edit rng)
  expect Set.of(names.map(name => name[0])).size == 7
  expect names.all(name => name.size <= 12 and not name.starts_with("M"))
}
