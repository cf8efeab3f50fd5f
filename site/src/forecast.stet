// What plain forward counting will do from here, and where to start so that it spares a favorite.
must not panic

import ./count { Count, RhymeLength, Seat, Tap, Verse, most_children }

part proofs/forecast

// The child who'll be left singing if every tap from now on is a forward one.
pub fn last_singer(count: Count) -> Seat {
  claim count.singers.has(result)

  count.singers[moved(count, count.next, lead(count))]
}

// The child that the next syllable has to land on, for the favorite to be left singing. It's none
// if the favorite is out.
pub fn suggested_start(count: Count, favorite: Seat) -> Seat? {
  claim (result is none) == not count.singers.has(favorite)
  claim if result is some(start) { count.singers.has(start) }

  place = try count.singers.find(favorite)
  count.singers[moved(count, place, -lead(count))]
}

// Whether this tap, followed by forward ones, leaves the favorite singing.
pub fn spares(count: Count, tap: Tap, favorite: Seat) -> Bool {
  claim if result { count.after_tap(tap).singers.has(favorite) }

  not count.is_over() and last_singer(count.after_tap(tap)) == favorite
}

// The verse that's under way, as it'll be if these taps come next, and then forward ones. Once the
// count is over, it's the last verse.
pub fn verse_ahead(count: Count, taps: [Tap]) -> Verse {
  claim result.melody.size == count.rhyme_length
  claim count.melody.is_prefix_of(result.melody)
  claim if count.is_over() { count.verses.last() == result }
  claim if not count.is_over() { result == verse_when_tapped(count, taps) }
  claim terminates

  var ahead = count, rest = taps
  while not ahead.is_over() and ahead.verses.size == count.verses.size {
    invariant if ahead.verses.size == count.verses.size {
      verse_when_tapped(ahead, rest) == verse_when_tapped(count, taps)
        and count.melody.is_prefix_of(ahead.melody)
    } else {
      ahead.verses.last() == verse_when_tapped(count, taps)
        and count.melody.is_prefix_of(ahead.verses[ahead.verses.size - 1].melody)
    }

    decreases (ahead.singers.size, ahead.rhyme_length - ahead.melody.size)

    _ = ahead.tap(rest.first() else :forward)
    if not rest.is_empty() { rest = rest[1..] }
  }

  ahead.verses[ahead.verses.size - 1]
}

// How many places the last singer is ahead of the next one.
fn lead(count: Count) -> Int {
  survivor(count.singers.size, count.rhyme_length - count.melody.size, count.rhyme_length)
}

// This is the Josephus problem, except that the first verse has only `remaining` syllables. After
// that verse the count begins again, `remaining` places further on, in a ring that's one smaller.
fn survivor(size: Int, remaining: Int, rhyme_length: RhymeLength) -> Int {
  require 1 <= size <= most_children and 1 <= remaining <= rhyme_length
  claim 0 <= result < size
  decreases size

  if size == 1 { return 0 }
  (remaining + survivor(size - 1, rhyme_length, rhyme_length)) % size
}

// Goes less than a lap from a place in `singers`, the way that the count is going.
fn moved(count: Count, place: Size, steps: Int) -> Int {
  require -most_children < steps < most_children

  size = count.singers.size
  to = if count.direction == :clockwise { place + steps } else { place - steps }
  if to < 0 { to + size } else if to >= size { to - size } else { to }
}
