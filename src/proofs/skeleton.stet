// Lemmas about the switches of a map.
part of skeleton

proof fn subtrees_nest(skeleton: Skeleton, top: Int) {
  spec (ends, positions) = (skeleton.ends, skeleton.switches.positions)

  require 0 <= top < ends.size

  claim top < ends[top]
  claim every lower in top..ends[top] { ends[lower] <= ends[top] } by {
    wiring.inside_is_behind_port(skeleton.map.places, positions[top], positions[lower])
  }
}

// A switch hangs from the last of those that are above it.
pub proof fn seat_is_nearest(skeleton: Skeleton, lower: Int, upper: Int) {
  spec (ends, positions) = (skeleton.ends, skeleton.switches.positions)

  require 0 < lower < ends.size, 0 <= upper < ends.size

  spec seat = skeleton.seats[lower]
  claim seat.switch < lower < ends[seat.switch] and skeleton.leads_to(seat, positions[lower])
  claim seat.branch != positions[seat.switch]
  claim if upper < lower < ends[upper] { upper <= seat.switch }
}
