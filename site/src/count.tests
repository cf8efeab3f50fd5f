import ./slow_model { Model }

fn sing(edit count: Count, taps: [Tap]) -> List<Int> {
  var sung = List<Int>()
  for tap in taps {
    if count.tap(tap) is some(singer) { sung.push(singer) }
  }

  sung
}

test "plain counting closes up round each child who goes out" {
  var count = Count(5, 3)
  expect sing(edit count, List.filled(12, Tap.forward)) == [0, 1, 2, 3, 4, 0, 1, 3, 4, 1, 3, 1]
  expect count.chord() == [2, 0, 4, 1]
  expect count.singers == [3]
  expect count.tap(:skip) is none
}

test "a skip hops over one singer, and uses one syllable" {
  var count = Count(5, 3)
  expect sing(edit count, [:skip, :skip, :skip, :skip, :skip]) == [1, 3, 0, 2, 4]
  expect count.chord() == [0]
}

test "a reversal turns the count round until the next one" {
  var count = Count(5, 9)
  taps: List<Tap> = [:forward, :forward, :reverse, :forward, :skip, :reverse, :forward]
  expect sing(edit count, taps) == [0, 1, 0, 4, 2, 3, 4]
}

test "a reversal from a gap lands on the child behind it" {
  var count = Count(5, 2)
  expect sing(edit count, [:reverse, :forward, :reverse]) == [4, 3, 4]
}

test "the count can't start from a child who is out" {
  var count = Count(3, 1)
  expect count.tap(:forward) == 0
  count.start_from(0)
  expect count.next_singer() == 1
}

test "a tap that's taken back leaves the count as it was, wherever the hand has been moved" {
  var count = Count(5, 3)
  _ = sing(edit count, List.filled(each(0, 1, 3, 4), Tap.reverse))
  before = copy count
  _ = count.tap(each(Tap.forward, Tap.skip, Tap.reverse))
  count.start_from(Seat(each(0..5)))
  count.take_back()
  expect count == before
}

test "the tap that counts a child out can't be taken back" {
  var count = Count(3, 2)
  _ = sing(edit count, List.filled(each(0, 2, 4), Tap.forward))
  before = copy count
  count.take_back()
  expect not before.can_take_back() and count == before
}

type Move = tap(Tap) | take_back | start_from(Seat)
type ShortLength = Int where 1 <= it <= 7

test "the count agrees with the model" (size: RingSize, length: ShortLength, moves: List<Move>) {
  var count = Count(size, length), model = Model { is_in: List.filled(size, true) }
  var earlier = List<Model>()
  for move in moves + moves + moves {
    match move {
      :tap(tap) => {
        if not count.is_over() { earlier.push(model) }
        expect count.tap(tap).map(seat => Int(seat)) == model.tap(tap, length)
      }
      :take_back => {
        count.take_back()
        if model.can_take_back(earlier) { model = earlier.remove(earlier.size - 1) }
      }
      :start_from(seat) => {
        count.start_from(seat)
        model.start_from(seat)
      }
    }

    expect count.can_take_back() == model.can_take_back(earlier)
    expect count.syllables_sung() == model.said
    for seat in 0..size { expect count.singers.has(seat) == model.is_in[seat] }
  }
}
