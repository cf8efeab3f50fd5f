import ./count { RingSize }
import ./slow_model { Model, slow_rescue }

fn rescue_of(count: Count, favorite: Seat) -> List<Tap>? {
  Planner(count.rhyme_length).rescue(count, favorite)
}

fn tricks_of(count: Count, favorite: Seat) -> List<(Tap, Int, Int)> {
  taps = rescue_of(count, favorite) else panic("she's in")
  tricks_in(count, taps).map(trick => (trick.tap, trick.verse, trick.position))
}

test "the rescue matches answers that are known" {
  expect tricks_of(Count(7, 14), 0).is_empty()
  expect tricks_of(Count(7, 14), 3) == [(:reverse, 0, 6)]
  expect tricks_of(Count(12, 120), 0) == [(:reverse, 1, 8)]
  expect tricks_of(Count(12, 2), 1) == [(:skip, 0, 0), (:reverse, 3, 0)]
}

test "there's no rescue for a favorite who is out, or once the count is over" {
  count = Count(3, 1).after_tap(:forward)
  expect rescue_of(count, 0) is none and rescue_of(count, 1) == [:skip]
  expect rescue_of(count.after_tap(:skip), 1) is none
}

type Move = tap(Tap) | start_from(Seat)
type ShortLength = Int where 1 <= it <= 5

test "the rescue agrees with the model" (size: RingSize, length: ShortLength, moves: List<Move>) {
  set_time_limit(2m)
  planner = Planner(length)
  var count = Count(size, length), model = Model { is_in: List.filled(size, true) }
  for move in moves {
    match move {
      :tap(tap) => expect count.tap(tap).map(seat => Int(seat)) == model.tap(tap, length)
      :start_from(seat) => {
        count.start_from(seat)
        model.start_from(seat)
      }
    }
  }

  for seat in 0..size {
    expect planner.rescue(count, Seat(seat)) == slow_rescue(model, seat, length)
  }
}

test "following the rescue leaves her last, and never changes the rest of it" {
  set_time_limit(2m)
  (size, length) = each((2, 1), (12, 1), (2, 120), (7, 14), (12, 120))
  favorite = Seat(each(0, size - 1))
  planner = Planner(length)
  var count = Count(size, length)
  taps = planner.rescue(count, favorite) else panic("she's in")
  for at, tap in taps {
    expect planner.rescue(count, favorite) == taps[at..]
    expect taps[at..].all(later => later == :forward) == (forecast.last_singer(count) == favorite)
    _ = count.tap(tap)
  }

  expect count.singers == [favorite]
}
