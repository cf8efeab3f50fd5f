// A slow model of a count and of the rescue. It checks the rules, so it uses none of their code.
import ./count { Tap }

// The hand creeps round half a seat at a time.
pub data Model { is_in: List<Bool>, hand: Int = -1, stride: Int = 1, said: Int = 0 }

fn Model.creep(edit self) -> Int {
  loop {
    @hand = (@hand + @stride).floor_mod(@is_in.size * 2)
    if @hand % 2 == 0 and @is_in[@hand / 2] { return @hand / 2 }
  }
}

pub fn Model.tap(edit self, tap: Tap, rhyme_length: Int) -> Int? {
  if @is_in.count(is_in => is_in) == 1 { return none }
  if tap == :reverse { @stride = -@stride }
  if tap == :skip { _ = @creep() }
  seat = @creep()
  @said += 1
  if @said % rhyme_length == 0 { @is_in[seat] = false }
  seat
}

// `earlier` has the ring as it was just before each tap that still stands. Going back to it mustn't
// bring anybody back in.
pub fn Model.can_take_back(self, earlier: [Model]) -> Bool { earlier.last()?.is_in == @is_in }

pub fn Model.start_from(edit self, seat: Int) {
  var ahead = copy self
  if @is_in.get(seat) == true and ahead.creep() != seat { @hand = seat * 2 - @stride }
}

// Tries every run of taps with no tricks, then every run with one, and so on.
pub fn slow_rescue(ring: Model, favorite: Int, rhyme_length: Int) -> List<Tap>? {
  if not ring.is_in[favorite] or ring.is_in.count(is_in => is_in) == 1 { return none }
  var tricks = 0
  loop {
    if first_run(ring, favorite, rhyme_length, tricks) is some(taps) { return taps }
    tricks += 1
  }
}

fn first_run(ring: Model, favorite: Int, rhyme_length: Int, tricks: Int) -> List<Tap>? {
  if tricks < 0 or not ring.is_in[favorite] { return none }
  for tap in [Tap.skip, Tap.reverse, Tap.forward] {
    var ahead = copy ring
    if ahead.tap(tap, rhyme_length) is none { return List<Tap>() }
    spare = if tap == :forward { tricks } else { tricks - 1 }
    if first_run(ahead, favorite, rhyme_length, spare) is some(rest) { return [tap] + rest }
  }

  none
}
