// What the census asks of each household, and the facts that it counts.

// In each table, `phrase` describes one household, `title` names all that gave the answer, and
// `heading` is short enough for a column. `per_mille` is about how common the answer is.
pub table Trade | phrase: Str    | title: Str    | heading: Str | per_mille: Int {
  beekeeper     | "a beekeeper"  | "beekeepers"  | "bees"       | 9
  clockmaker    | "a clockmaker" | "clockmakers" | "clocks"     | 41
  weaver        | "a weaver"     | "weavers"     | "looms"      | 200
  shopkeeper    | "a shopkeeper" | "shopkeepers" | "shops"      | 300
  farmer        | "a farmer"     | "farmers"     | "farms"      | 450
}

pub table Children | phrase: Str      | title: Str       | heading: Str | per_mille: Int {
  zero             | "no children"    | "no children"    | "0 kids"     | 400
  one              | "one child"      | "one child"      | "1 kid"      | 260
  two              | "two children"   | "two children"   | "2 kids"     | 220
  three            | "three children" | "three children" | "3 kids"     | 80
  four             | "four children"  | "four children"  | "4 kids"     | 40
}

pub table Home | phrase: Str   | title: Str   | heading: Str | per_mille: Int {
  houseboat    | "a houseboat" | "houseboats" | "boats"      | 7
  windmill     | "a windmill"  | "windmills"  | "mills"      | 23
  villa        | "a villa"     | "villas"     | "villas"     | 120
  attic        | "an attic"    | "attics"     | "attics"     | 300
  cottage      | "a cottage"   | "cottages"   | "cotts."     | 550
}

pub table Animal | phrase: Str | title: Str  | heading: Str | per_mille: Int {
  cat            | "a cat"     | "cats"      | "cats"       | 70
  dog            | "a dog"     | "dogs"      | "dogs"       | 70
  goat           | "a goat"    | "goats"     | "goats"      | 70
  goose          | "a goose"   | "geese"     | "geese"      | 70
  pony           | "a pony"    | "ponies"    | "ponies"     | 70
  no_animal      | "no animal" | "no animal" | "no pet"     | 650
}

pub data Household { trade: Trade, children: Children, home: Home, animal: Animal }

pub fn Household.description(self) -> Text {
  "{@trade.phrase}, {@children.phrase}, {@home.phrase} and {@animal.phrase}"
}

// Which households to count. A line that's left blank matches any answer.
pub data Query {
  trade: Trade? = none,
  children: Children? = none,
  home: Home? = none,
  animal: Animal? = none,
}

pub const everyone = Query {}

// All that can be read on a lost form.
pub data Form { trade: Trade, children: Children, home: Home }

pub const usual_form = Form { trade: :beekeeper, children: :three, home: :houseboat }

pub fn Form.query(self) -> Query { Query { trade: @trade, children: @children, home: @home } }

// The lost household and its neighbors, who have the same trade and home.
pub fn Form.kin(self) -> Query { Query { trade: @trade, home: @home } }

// No two of the forms have a trade, a number of children or a home in common.
pub spec fn are_distinct(forms: [Form]) -> Bool {
  every i, a in forms {
    every j, b in forms {
      i == j or (a.trade != b.trade and a.children != b.children and a.home != b.home)
    }
  }
}

pub fn Query.matches(self, household: Household) -> Bool {
  (@trade is none or @trade == household.trade)
    and (@children is none or @children == household.children)
    and (@home is none or @home == household.home)
    and (@animal is none or @animal == household.animal)
}

pub proof fn the_form_is_as_specified(household: Household) {
  claim usual_form.query().matches(household)
    == (household.trade is :beekeeper
      and household.children is :three
      and household.home is :houseboat)
  claim usual_form.kin().matches(household)
    == (household.trade is :beekeeper and household.home is :houseboat)
  claim everyone.matches(household)
}

pub proof fn a_form_asks_for_its_three_facts(form: Form, household: Household) {
  claim form.query().matches(household)
    == (household.trade == form.trade
      and household.children == form.children
      and household.home == form.home)
  claim form.kin().matches(household)
    == (household.trade == form.trade and household.home == form.home)
}

// One answer to one question, or just being a household. The map only shows totals of these.
pub type Fact = trade(Trade) | children(Children) | home(Home) | animal(Animal) | household

pub fn Form.facts(self) -> [Fact; 3] { [:trade(@trade), :children(@children), :home(@home)] }

// Every answer to every question.
pub const all_facts: List<Fact> = Animal.all.map(animal => Fact.animal(animal))
  + Children.all.map(children => Fact.children(children))
  + Trade.all.map(trade => Fact.trade(trade))
  + Home.all.map(home => Fact.home(home))

pub fn Fact.query(self) -> Query {
  match self {
    :trade(trade) => Query { trade }
    :children(children) => Query { children }
    :home(home) => Query { home }
    :animal(animal) => Query { animal }
    :household => everyone
  }
}

pub fn Fact.title(self) -> Str {
  match self {
    :trade(trade) => trade.title
    :children(children) => children.title
    :home(home) => home.title
    :animal(animal) => animal.title
    :household => "households"
  }
}

pub fn Fact.heading(self) -> Str {
  match self {
    :trade(trade) => trade.heading
    :children(children) => children.heading
    :home(home) => home.heading
    :animal(animal) => animal.heading
    :household => "homes"
  }
}

pub fn Fact.per_mille(self) -> Int {
  match self {
    :trade(trade) => trade.per_mille
    :children(children) => children.per_mille
    :home(home) => home.per_mille
    :animal(animal) => animal.per_mille
    :household => 1_000
  }
}

pub fn Fact.is_on(self, forms: [Form]) -> Bool { forms.any(form => form.facts().has(self)) }
