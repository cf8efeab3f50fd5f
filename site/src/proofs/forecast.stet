// Why the forecast is right. The page never calls any of this. It plays a count out by the real
// taps, so that the forecast's arithmetic can be proved to agree with them.
part of forecast

// The verse that the real taps make, if these are followed by forward ones.
spec fn verse_when_tapped(count: Count, taps: [Tap]) -> Verse? {
  decreases count.rhyme_length - count.melody.size

  if count.is_over() { return none }
  (tap, rest) = if taps.is_empty() { (Tap.forward, taps) } else { (taps[0], taps[1..]) }
  ahead = count.after_tap(tap)
  if ahead.melody.is_empty() { ahead.verses.last() } else { verse_when_tapped(ahead, rest) }
}

pub proof fn forward_keeps_course(count: Count) {
  claim last_singer(count.after_tap(:forward)) == last_singer(count)
}

fn count_plainly(edit count: Count) {
  claim count.singers == [last_singer(old count)]
  claim terminates

  spec expected = last_singer(count)
  while not count.is_over() {
    invariant last_singer(count) == expected
    decreases (count.singers.size, count.rhyme_length - count.melody.size)

    _ = count.tap(:forward)
  }
}

// The claim covers any moment of any count, whatever skips and reversals came before.
pub fn follow_suggestion(edit count: Count, favorite: Seat) {
  claim if (old count).singers.has(favorite) { count.singers == [favorite] }

  if suggested_start(count, favorite) is some(start) { count.start_from(start) }
  count_plainly(edit count)
}

// Returns whether the key had a crown, which is exactly when it goes on to spare the favorite.
pub fn follow_key(edit count: Count, tap: Tap, favorite: Seat) -> Bool {
  claim result == (not old count.is_over() and count.singers == [favorite])

  has_crown = spares(count, tap, favorite)
  _ = count.tap(tap)
  count_plainly(edit count)
  has_crown
}
