// Who lives in the village, what they can do, and who is related to whom.

// Anyone can be a hand. The others are trades.
pub table Skill | plural: Str {
  carpenter     | "carpenters"
  mason         | "masons"
  thatcher      | "thatchers"
  mower         | "mowers"
  teamster      | "teamsters"
  hand          | "hands"
}

// `trust` is how many favors a household will do before it wants one back, and `hurt` is how many
// favors' worth a grudge takes off its goodwill.
pub table Temper | title: Str | trust: Int | hurt: Int {
  generous       | "generous" | 2          | 1
  fair           | "fair"     | 1          | 1
  proud          | "proud"    | 1          | 2
}

// The newcomer is the player, whose choices don't come from a temper.
pub table Household | surname: Str | temper: Temper {
  newcomer          | "Newcomer"   | :fair
  ashby             | "Ashby"      | :fair
  brandt            | "Brandt"     | :proud
  corrigan          | "Corrigan"   | :generous
  dunmore           | "Dunmore"    | :fair
  eklund            | "Eklund"     | :proud
  fairley           | "Fairley"    | :generous
  garner            | "Garner"     | :fair
  holt              | "Holt"       | :proud
}

pub const neighbors: List<Household> = Household.all.filter(household => household != :newcomer)

pub table Person | title: Str | household: Household | trade: Skill {
  you            | "you"      | :newcomer            | :hand
  abel           | "Abel"     | :ashby               | :carpenter
  ada            | "Ada"      | :ashby               | :carpenter
  alfie          | "Alfie"    | :ashby               | :hand
  bruno          | "Bruno"    | :brandt              | :mason
  berta          | "Berta"    | :brandt              | :teamster
  ben            | "Ben"      | :brandt              | :hand
  con            | "Con"      | :corrigan            | :mower
  clara          | "Clara"    | :corrigan            | :hand
  cissy          | "Cissy"    | :corrigan            | :hand
  dora           | "Dora"     | :dunmore             | :thatcher
  davy           | "Davy"     | :dunmore             | :mower
  dot            | "Dot"      | :dunmore             | :hand
  erik           | "Erik"     | :eklund              | :carpenter
  elsa           | "Elsa"     | :eklund              | :mason
  emil           | "Emil"     | :eklund              | :mower
  fergus         | "Fergus"   | :fairley             | :teamster
  flora          | "Flora"    | :fairley             | :hand
  finn           | "Finn"     | :fairley             | :hand
  greta          | "Greta"    | :garner              | :mason
  gil            | "Gil"      | :garner              | :mower
  gwen           | "Gwen"     | :garner              | :teamster
  hugh           | "Hugh"     | :holt                | :thatcher
  hanna          | "Hanna"    | :holt                | :carpenter
  hob            | "Hob"      | :holt                | :hand
}

pub fn Household.members(self) -> List<Person> {
  claim result.all_distinct(person => person)
    and every person in result { person.household == self }

  Person.all.filter(person => person.household == self)
}

// `learned` holds the trades that the player has picked up. Neighbors have just their own.
pub fn Person.can_work_as(self, role: Skill, learned: [Skill]) -> Bool {
  claim if self != :you { result == (role == :hand or role == @trade) }
  claim if self == :you { result == (role == :hand or learned.has(role)) }

  role == :hand or role == @trade or (self == :you and learned.has(role))
}

// Which households are related. It holds both ways.
pub data Kinship { pairs: List<(Household, Household)> }

pub fn Kinship.are_kin(self, a: Household, b: Household) -> Bool {
  @pairs.has((a, b)) or @pairs.has((b, a))
}

pub fn Kinship.kin_of(self, household: Household) -> List<Household> {
  Household.all.filter(other => @are_kin(household, other))
}

test "no one household has the village's only master of a trade" {
  trade = each(Skill.all)
  expect neighbors.count(household => household.members().any(person => person.trade == trade)) >= 2
}

test "what the player learns is theirs alone" {
  expect Person.you.can_work_as(:mason, [:mason]) and not Person.you.can_work_as(:mower, [:mason])
  expect not Person.alfie.can_work_as(:mason, [:mason])
}

test "kinship holds both ways" {
  kinship = Kinship { pairs: [(:ashby, :holt), (:newcomer, :ashby)] }
  expect kinship.kin_of(:ashby) == [:newcomer, :holt] and kinship.kin_of(:holt) == [:ashby]
}
