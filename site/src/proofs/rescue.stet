// Why the planner's answer is the rescue. Its table equals a plain recursion over spots, and spots
// follow the real taps.
part of rescue

// The fewest tricks that save her from this spot.
spec fn fewest(spot: Spot, length: RhymeLength) -> Int {
  claim 0 <= result < spot.size
  decreases (spot.size, spot.remaining)

  if spot.size == 1 { return 0 }
  skip = if spot.after(:skip, length) is some(next) { fewest(next, length) + 1 } else { hopeless }
  reversal = if spot.after(:reverse, length) is some(next) {
    fewest(next, length) + 1
  } else {
    hopeless
  }

  forward = if spot.after(:forward, length) is some(next) { fewest(next, length) } else { hopeless }
  min(forward, min(skip, reversal))
}

spec fn ideal_cost(spot: Spot, tap: Tap, length: RhymeLength) -> Int {
  next = spot.after(tap, length) else return hopeless
  fewest(next, length) + if tap == :forward { 0 } else { 1 }
}

spec fn ideal_tap(spot: Spot, length: RhymeLength) -> Tap {
  least = fewest(spot, length)
  if ideal_cost(spot, :skip, length) == least {
    :skip
  } else if ideal_cost(spot, :reverse, length) == least {
    :reverse
  } else {
    :forward
  }
}

spec fn best_run(spot: Spot, length: RhymeLength) -> [Tap] {
  decreases (spot.size, spot.remaining)

  if spot.size == 1 { return [] }
  tap = ideal_tap(spot, length)
  next = spot.after(tap, length) else return []
  [tap] + best_run(next, length)
}

// Whether the slots before `end` are right.
spec fn is_filled(needed: [u8], end: Int, length: RhymeLength) -> Bool {
  needed.size == slot_count and every spot: Spot {
    if spot.size == 1 or (spot.slot() < end and spot.remaining <= length) {
      needed[spot.slot()] == fewest(spot, length)
    }
  }
}

proof fn spot_follows_tap(count: Count, favorite: Seat, spot: Spot, tap: Tap) {
  require not count.is_over() and spot_of(count, favorite) == spot
  claim spot_of(count.after_tap(tap), favorite) == spot.after(tap, count.rhyme_length)
}

proof fn best_run_saves(count: Count, favorite: Seat, spot: Spot) {
  require spot_of(count, favorite) == spot
  claim leaves_last(count, favorite, best_run(spot, count.rhyme_length))
  claim trick_count(best_run(spot, count.rhyme_length)) == fewest(spot, count.rhyme_length)
  decreases (spot.size, spot.remaining)

  if spot.size > 1 {
    tap = ideal_tap(spot, count.rhyme_length)
    spot_follows_tap(count, favorite, spot, tap)
    if spot.after(tap, count.rhyme_length) is some(next) {
      best_run_saves(count.after_tap(tap), favorite, next)
    }
  }
}

proof fn no_run_beats_it(count: Count, favorite: Seat, other: [Tap]) {
  require leaves_last(count, favorite, other)
  claim spot_of(count, favorite) is some(spot)
    and trick_count(other) >= fewest(spot, count.rhyme_length)
    and if trick_count(other) == fewest(spot, count.rhyme_length) {
      wins_tie(best_run(spot, count.rhyme_length), other)
    }

  decreases other.size

  if not count.is_over() {
    no_run_beats_it(count.after_tap(other[0]), favorite, other[1..])
    prove trick_count(other) == trick_count([other[0]]) + trick_count(other[1..])
    if spot_of(count, favorite) is some(spot) { spot_follows_tap(count, favorite, spot, other[0]) }
  }
}

proof fn none_on_course(count: Count, favorite: Seat, spot: Spot) {
  require spot_of(count, favorite) == spot
  claim (fewest(spot, count.rhyme_length) == 0) == (forecast.last_singer(count) == favorite)
  decreases (spot.size, spot.remaining)

  if spot.size > 1 {
    // A forward tap costs nothing, and changes neither side of the claim.
    spot_follows_tap(count, favorite, spot, :forward)
    forecast.forward_keeps_course(count)
    if spot.after(:forward, count.rhyme_length) is some(next) {
      none_on_course(count.after_tap(:forward), favorite, next)
    }
  }
}
