// Invented names for places. They're kept to 12 letters, so that each fits in the ledger.
import random { Rng }

const land_stems: List<Text> = [
  "Ald", "Bel", "Cal", "Dor", "Esk", "Fal", "Gal", "Hal", "Isk", "Jor", "Kel", "Lor", "Mar", "Nor",
  "Orm", "Pel", "Quen", "Ros", "Sel", "Tarn", "Ulv", "Vel", "Wend", "Yar", "Zel",
]

const land_endings: List<Text> = ["avia", "emark", "esse", "ovia", "andy", "enland", "ory", "ania"]

const town_stems: List<Text> = [
  "Ash", "Bram", "Crow", "Dun", "Elder", "Fox", "Gorse", "Hazel", "Ink", "Kiln", "Lark", "Mint",
  "Nettle", "Otter", "Plum", "Quern", "Rook", "Salt", "Thorn", "Upper", "Vetch", "Wren", "Yew",
]

const town_endings: List<Text> = [
  "by", "wick", "combe", "stead", "ley", "holt", "ton", "bury", "thorpe", "dale", "worth", "gate",
]

const street_stems: List<Text> = [
  "Anvil", "Barley", "Candle", "Damson", "Ember", "Fiddle", "Ginger", "Heron", "Ivy", "Juniper",
  "Kettle", "Lantern", "Mallow", "Needle", "Oyster", "Pepper", "Quince", "Ribbon", "Sorrel",
  "Teasel", "Umber", "Velvet", "Walnut",
]

const street_endings: List<Text> = [" Lane", " Row", " Walk", " Way", " Yard", " End", " Road"]

pub type Style = land | town | street

// Returns names that begin with different letters, from each other and from `parent`, so that the
// rows of a ledger are easy to tell apart.
pub fn invent(style: Style, count: Size, parent: Str, edit rng: Rng) -> List<Text> {
  match style {
    :land => join(land_stems, land_endings, count, parent, edit rng)
    :town => join(town_stems, town_endings, count, parent, edit rng)
    :street => join(street_stems, street_endings, count, parent, edit rng)
  }
}

fn join(stems: [Text], endings: [Text], count: Size, parent: Str, edit rng: Rng) -> List<Text> {
  free = stems.filter(stem => stem.get(0) != parent.get(0))
  rng.sample(free, count).map(stem => stem + endings[rng.below(endings.size)])
}
