// How the rules are ranked, and which of them are switched on.
import ./rules { Rule }

pub type Rulebook { pub readonly ranking: List<Rule>, switched_off: Set<Rule> }
  // However it's rearranged, no rule is lost or listed twice.
  claim is_permutation(@ranking, Rule.all)

// Every rule is on, in the usual order.
pub fn Rulebook.new() -> Rulebook {
  claim result.ranking == [Rule.sweet, :below, :fifths, :octaves, :singable, :step_back, :contrary]
  claim every rule: Rule { result.is_on(rule) }

  Rulebook { ranking: Rule.all, switched_off: Set() }
}

pub fn Rulebook.is_on(self, rule: Rule) -> Bool { not @switched_off.has(rule) }

spec fn Rulebook.rank_of(self, rule: Rule) -> Int {
  claim @ranking.get(result) == rule

  @ranking.find(rule) else -1
}

// Whether the player has put `higher` somewhere above `lower`.
pub spec fn Rulebook.outranks(self, higher: Rule, lower: Rule) -> Bool {
  @rank_of(higher) < @rank_of(lower)
}

// The rules that are on, with the highest first.
pub fn Rulebook.active(self) -> List<Rule> {
  claim every rule: Rule { result.has(rule) == @is_on(rule) }
  claim every later in 0..result.size {
    every earlier in 0..later { @outranks(result[earlier], result[later]) }
  }

  @ranking.filter(rule => @is_on(rule))
}

pub fn Rulebook.switch(edit self, rule: Rule, is_on: Bool) {
  claim every other: Rule {
    @is_on(other) == if other == rule { is_on } else { old @is_on(other) }
  }

  claim @ranking == old @ranking

  if is_on { _ = @switched_off.swap_remove(rule) } else { _ = @switched_off.add(rule) }
}

// Rank 0 is the highest.
pub fn Rulebook.move(edit self, rule: Rule, rank: Size) {
  require rank < @ranking.size
  claim @ranking[rank] == rule

  // The others stay in their order, and no rule is switched.
  claim @ranking.without(rank) == (old @ranking).without(old @rank_of(rule))
  claim every other: Rule { @is_on(other) == old @is_on(other) }

  from = @ranking.find(rule) else panic("every rule is ranked")
  @ranking.insert(rank, @ranking.remove(from))
}
