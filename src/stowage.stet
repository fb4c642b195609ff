// Which depot or van a bag was inside. A bag's stows are in the order that they were filed, and
// each overrules what earlier ones said about the time from its `since` on.
//
// Goods are in a `place`. If that's a bag, `inside` is the id of the depot or van that it's stowed
// in, and that one is the goods' `outside`. `carrier` only ever means a trip's own van or bag,
// which is the place of its loose goods and the outside of the rest.
import ./cooling { Instant }

// From `since` until its next stow, a bag is inside this place, or inside nothing.
pub data Stow { inside: Int?, since: Instant }

pub spec fn inside_at(stows: [Stow], second: Int) -> Int? {
  latest = stows.last() else return none
  if second < latest.since { inside_at(stows[..stows.size - 1], second) } else { latest.inside }
}

// Some time in which a bag wasn't moved.
pub data Spell { inside: Int?, from: Instant, until: Instant }

// `moves` has the stows that put the bag somewhere else for a second or more. Only claims can read
// `stows`, which has them all.
pub type Stowage { pub readonly stows: ProofOnly<List<Stow>>, moves: List<Stow> }
  claim are_in_order(@moves)
  claim every second: Int { inside_at(@moves, second) == inside_at(@stows, second) }

pub fn Stowage.of(stows: [Stow]) -> Stowage {
  claim result.stows == stows

  var moves = List<Stow>()
  for stow in stows {
    moves.truncate(moves.partition_point(move => move.since < stow.since))
    if moves.last()?.inside != stow.inside { moves.push(stow) }
  }

  Stowage { stows: proof_only(copy stows), moves }
}

// The spell that ends a span, which is all of the span if the bag wasn't moved in it.
pub fn Stowage.last_spell(self, from: Instant, until: Instant) -> Spell {
  require from < until
  claim from <= result.from < until and result.until == until
  claim every second in result.from..until { inside_at(@stows, second) == result.inside }

  begun = @moves.partition_point(move => move.since < until)
  latest = @moves[..begun].last() else return Spell { inside: none, from, until }
  Spell { inside: latest.inside, from: max(from, latest.since), until }
}

// ## Proofs

spec fn are_in_order(moves: [Stow]) -> Bool {
  every at in 0..moves.size {
    every other in 0..at { moves[other].since < moves[at].since }
  }
}
