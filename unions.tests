import random

test "two sets are equal exactly if they have the same members" (seed: u64) {
  var rng = random.new(seed), unions = Unions()
  var sets: List<NumberSet> = [:empty], models: List<Set<Int>> = [Set()]

  // These differ in few bits, which may be high ones.
  for _ in 0..6 {
    member = (rng.below(2) << rng.below(56)) + (rng.below(2) << 55)
    sets.push(:one(member))
    models.push(Set.of([member]))
  }

  for _ in 0..30 {
    chosen = List.filled_by(rng.below(4), _ => rng.below(sets.size))
    united = unions.of(chosen.map(at => sets[at]))
    model = Set.of(chosen.flat_map(at => models[at].keys()))
    for at, set in sets { expect (set == united) == (models[at] == model) }
    sets.push(united)
    models.push(model)
  }
}
