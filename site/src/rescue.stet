// The run of taps that leaves a favorite singing with the fewest tricks, which are skips and
// reversals. It's found by working back from the end of the count.
must not panic

import ./count { Count, RhymeLength, Seat, Tap, most_children, most_syllables }
import ./forecast

part proofs/rescue

// All that the favorite's fate depends on. `remaining` is the syllables that this verse has left,
// and she is `ahead` places on from the next singer, the way that the count is going.
data Spot { size: Int, remaining: Int, ahead: Int, is_hand_on_singer: Bool }
  where 1 <= size <= most_children and 1 <= remaining <= most_syllables and 0 <= ahead < size

// One trick in each verse is always enough, so a tap that puts her out costs more than any rescue.
const hopeless = most_children

// The fewest tricks that are needed from each spot. That depends only on the rhyme's length, so one
// Planner lasts from tap to tap.
pub type Planner { pub readonly rhyme_length: RhymeLength, needed: List<u8> }
  claim is_filled(@needed, slot_count, @rhyme_length)

pub fn Planner.new(rhyme_length: RhymeLength) -> Planner {
  claim result.rhyme_length == rhyme_length

  var needed = List.filled(slot_count, u8(0))
  for slot in 0..slot_count {
    invariant is_filled(needed, slot, rhyme_length)

    spot = spot_in(slot) else continue
    if spot.size > 1 and spot.remaining <= rhyme_length {
      needed[slot] = u8(cost(needed, spot, best_tap(needed, spot, rhyme_length), rhyme_length))
    }
  }

  Planner { rhyme_length, needed }
}

// Returns every tap from now to the end, or none if the favorite is out or the count is over.
pub fn Planner.rescue(self, count: Count, favorite: Seat) -> List<Tap>? {
  require count.rhyme_length == @rhyme_length
  claim (result is none) == (count.is_over() or not count.singers.has(favorite))
  claim if result is some(taps) { leaves_last(count, favorite, taps) }
  claim every other: List<Tap> {
    if result is some(taps) and leaves_last(count, favorite, other) {
      trick_count(taps) < trick_count(other)
        or (trick_count(taps) == trick_count(other) and wins_tie(taps, other))
    }
  }

  // The two lemmas below compare answers by this.
  claim if result is some(taps) {
    spot_of(count, favorite) is some(start) and taps == best_run(start, @rhyme_length)
  }

  claim terminates

  if count.is_over() { return none }
  start = try spot_of(count, favorite)
  var spot = start, taps = List<Tap>()
  while spot.size > 1 {
    invariant spot.remaining <= @rhyme_length
    invariant taps + best_run(spot, @rhyme_length) == best_run(start, @rhyme_length)
    decreases (spot.size, spot.remaining)

    tap = best_tap(@needed, spot, @rhyme_length)
    taps.push(tap)
    spot = spot.after(tap, @rhyme_length) else panic("the best tap never puts her out")
  }

  proof best_run_saves(count, favorite, start)
  prove every other: List<Tap> {
    if leaves_last(count, favorite, other) {
      trick_count(taps) < trick_count(other)
        or (trick_count(taps) == trick_count(other) and wins_tie(taps, other))
    }
  } by {
    no_run_beats_it(count, favorite, other)
  }

  taps
}

// Whether the real taps end the count, with none to spare, and leave just the favorite.
spec fn leaves_last(count: Count, favorite: Seat, taps: [Tap]) -> Bool {
  if taps.is_empty() { return count.singers == [favorite] }
  not count.is_over() and leaves_last(count.after_tap(taps[0]), favorite, taps[1..])
}

spec fn trick_count(taps: [Tap]) -> Int { taps.count(tap => tap != :forward) }

// At the first tap where they differ, Skip beats Reverse, and either beats Forward.
spec fn wins_tie(taps: [Tap], other: [Tap]) -> Bool {
  if taps.is_empty() or other.is_empty() { return taps == other }
  if taps[0] == other[0] { return wins_tie(taps[1..], other[1..]) }
  taps[0] == :skip or other[0] == :forward
}

// Following the rescue never changes the rest of it, which is nothing once the count is over.
pub proof fn rest_is_unchanged(planner: Planner, count: Count, favorite: Seat) {
  require count.rhyme_length == planner.rhyme_length
  claim if planner.rescue(count, favorite) is some(taps) {
    not taps.is_empty()
      and planner.rescue(count.after_tap(taps[0]), favorite)
        == if taps.size == 1 { none } else { some(taps[1..]) }
  }

  if not count.is_over() and spot_of(count, favorite) is some(spot) {
    spot_follows_tap(count, favorite, spot, ideal_tap(spot, count.rhyme_length))
  }
}

// There are no tricks to list exactly when the advice says that she's on course.
pub proof fn agrees_with_forecast(planner: Planner, count: Count, favorite: Seat) {
  require count.rhyme_length == planner.rhyme_length
  claim if planner.rescue(count, favorite) is some(taps) {
    (trick_count(taps) == 0) == (forecast.last_singer(count) == favorite)
  }

  if spot_of(count, favorite) is some(spot) {
    best_run_saves(count, favorite, spot)
    none_on_course(count, favorite, spot)
  }
}

// A verse and a position in it are both numbered from 0.
pub data Trick { tap: Tap, verse: Int, position: Int }

spec fn Trick.syllables_before(self, rhyme_length: Int) -> Int { @verse * rhyme_length + @position }

// Where the skips and reversals fall, if these taps come next.
pub fn tricks_in(count: Count, taps: [Tap]) -> List<Trick> {
  spec sung = count.syllables_sung()
  claim result.size == trick_count(taps)
  claim every trick in result {
    0 <= trick.position < count.rhyme_length
      and trick.tap != :forward
      and taps.get(trick.syllables_before(count.rhyme_length) - sung) == trick.tap
  }

  claim every i in 1..result.size {
    result[i - 1].syllables_before(count.rhyme_length)
      < result[i].syllables_before(count.rhyme_length)
  }

  var tricks = List<Trick>(), verse: Int = count.verses.size, position: Int = count.melody.size
  for at, tap in taps {
    invariant 0 <= position < count.rhyme_length
      and verse * count.rhyme_length + position == sung + at
    invariant every trick in tricks { trick.syllables_before(count.rhyme_length) < sung + at }

    if tap != :forward { tricks.push(Trick { tap, verse, position }) }
    position += 1
    if position == count.rhyme_length { (verse, position) = (verse + 1, 0) }
  }

  tricks
}

// Of taps that cost the same, Skip beats Reverse, and either beats Forward.
fn best_tap(needed: [u8], spot: Spot, rhyme_length: RhymeLength) -> Tap {
  require needed.size == slot_count and spot.size > 1
  claim if is_filled(needed, spot.slot(), rhyme_length) and spot.remaining <= rhyme_length {
    result == ideal_tap(spot, rhyme_length)
  }

  skip = cost(needed, spot, :skip, rhyme_length)
  reversal = cost(needed, spot, :reverse, rhyme_length)
  forward = cost(needed, spot, :forward, rhyme_length)
  if forward < min(skip, reversal) { :forward } else if reversal < skip { :reverse } else { :skip }
}

// The fewest tricks in a run that begins with this tap.
fn cost(needed: [u8], spot: Spot, tap: Tap, rhyme_length: RhymeLength) -> Int {
  require needed.size == slot_count and spot.size > 1
  claim if is_filled(needed, spot.slot(), rhyme_length) and spot.remaining <= rhyme_length {
    result == ideal_cost(spot, tap, rhyme_length)
  }

  next = spot.after(tap, rhyme_length) else return hopeless
  Int(needed[next.slot()]) + if tap == :forward { 0 } else { 1 }
}

fn spot_of(count: Count, favorite: Seat) -> Spot? {
  place = try count.singers.find(favorite)
  size = count.singers.size
  steps = if count.direction == :clockwise { place - count.next } else { count.next - place }
  Spot {
    size,
    remaining: count.rhyme_length - count.melody.size,
    ahead: around(steps, size),
    is_hand_on_singer: count.is_hand_on_singer,
  }
}

// Returns none if the tap puts her out.
fn Spot.after(self, tap: Tap, rhyme_length: RhymeLength) -> Spot? {
  require @size > 1

  steps = match tap {
    :forward => @ahead
    :skip => @ahead - 1
    :reverse => @size - @ahead - if @is_hand_on_singer { 2 } else { 1 }
  }

  past_singer = around(steps, @size)
  if @remaining > 1 {
    ahead = around(past_singer - 1, @size)
    return Spot { size: @size, remaining: @remaining - 1, ahead, is_hand_on_singer: true }
  }

  if past_singer == 0 { return none }
  Spot {
    size: @size - 1,
    remaining: rhyme_length,
    ahead: past_singer - 1,
    is_hand_on_singer: false,
  }
}

// Steps back are counted as steps on, round the rest of the ring.
fn around(steps: Int, size: Size) -> Int {
  if steps < 0 { steps + size } else { steps }
}

// Spots are numbered so that a tap always leads to an earlier slot.
const slot_count = most_children * most_syllables * most_children * 2

fn Spot.slot(self) -> Int {
  moment = (@size - 1) * most_syllables + @remaining - 1
  (moment * most_children + @ahead) * 2 + if @is_hand_on_singer { 1 } else { 0 }
}

fn spot_in(slot: Int) -> Spot? {
  require 0 <= slot < slot_count
  claim every spot: Spot { (spot.slot() == slot) == (result == spot) }

  moment = slot / 2 / most_children
  size = moment / most_syllables + 1
  ahead = slot / 2 % most_children
  if ahead >= size { return none }
  Spot { size, remaining: moment % most_syllables + 1, ahead, is_hand_on_singer: slot % 2 == 1 }
}
