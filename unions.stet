// Sets of numbers that are cheap to unite and to compare, however large they grow.

// A set is halved by the lowest bit of its members, its halves by the next bit, and so on, down to
// single members. So it has one form, however it was put together. `several` says where its halves
// are in a Unions, and two sets from one Unions are equal exactly if they have the same members.
pub type NumberSet = empty | one(Size) | several(Size)

// Holds each pair of halves once, so that sets that differ only a little share most of their parts.
pub type Unions { positions: Map<(NumberSet, NumberSet), Size> }

pub fn Unions.new() -> Unions { Unions { positions: Map() } }

// A Size has no more bits than this.
const size_bits = 57

type Bit = Int where 0 <= it <= size_bits

// Returns the set that has all the members of these, which mustn't be from another Unions.
pub fn Unions.of(edit self, sets: [NumberSet]) -> NumberSet { @halved_by(0, sets) }

fn Unions.halved_by(edit self, bit: Bit, sets: [NumberSet]) -> NumberSet {
  decreases size_bits - bit

  first = sets.first_where(set => set is not :empty) else return :empty

  // Members that agree in every bit are equal. Saying so limits the recursion's depth.
  if bit == size_bits or sets.all(set => set is :empty or set == first) { return first }

  var zeros = List<NumberSet>(), ones = List<NumberSet>()
  for set in sets {
    if set is :one(member) {
      if ((member >> bit) & 1) == 0 { zeros.push(set) } else { ones.push(set) }
    } else if set is :several(at) and at < @positions.size {
      // A set from here is always in range. With a claim that says so on this recursion, an
      // importer couldn't prove its own `must not panic`.
      (low, high) = @positions.key_at(at)
      zeros.push(low)
      ones.push(high)
    }
  }

  low = @halved_by(bit + 1, zeros)
  high = @halved_by(bit + 1, ones)
  next = @positions.size
  :several(@positions.get_or_insert((low, high), next))
}
