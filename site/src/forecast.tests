import ./count { RingSize }

test "the forecast matches answers that are known" {
  expect last_singer(Count(5, 3)) == 3
  expect last_singer(Count(10, 2)) == 4
  expect last_singer(Count(12, 1)) == 11
  expect suggested_start(Count(5, 3), 0) == 2
}

test "a skip and a reversal each move the suggestion away from the hand" {
  var count = Count(5, 3)
  _ = count.tap(:skip)
  expect count.next_singer() == 2 and suggested_start(count, 3) == 1
  _ = count.tap(:reverse)
  expect count.next_singer() == 4 and suggested_start(count, 3) == 4
  expect suggested_start(count, 2) == 3
}

test "there's no suggestion for a favorite who is out" {
  var count = Count(3, 1)
  _ = count.tap(:forward)
  expect suggested_start(count, 0) is none
}

test "every singer can be spared" (size: RingSize, length: RhymeLength, taps: List<Tap>) {
  var count = Count(size, length)
  for tap in taps { _ = count.tap(tap) }
  for favorite in count.singers {
    var played = copy count
    follow_suggestion(edit played, favorite)
    expect played.singers == [favorite]
  }
}

test "a key has a crown only if it leads to the favorite" {
  var count = Count(5, 3)
  expect Tap.all.filter(tap => spares(count, tap, 3)) == [:forward]
  expect Tap.all.filter(tap => spares(count, tap, 4)) == [:skip]
  expect follow_key(edit count, :reverse, 1) and count.singers == [1]
  expect not Tap.all.any(tap => spares(count, tap, 1))
}

test "the tune ahead goes on from what has been sung" {
  var count = Count(3, 5)
  _ = count.tap(:skip)
  _ = count.tap(:reverse)
  expect verse_ahead(count, []) == Verse { melody: [1, 0, 2, 1, 0], out: 0 }
  expect verse_ahead(count, [:forward, :reverse]) == Verse { melody: [1, 0, 2, 0, 1], out: 1 }
}
