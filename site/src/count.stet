// The rules of counting out. A child is known here only by their seat, and seats are numbered
// clockwise from 0.
must not panic

pub const fewest_children = 2
pub const most_children = 12
pub const most_syllables = 120

pub type Seat = Int where 0 <= it < most_children
pub type RingSize = Int where fewest_children <= it <= most_children
pub type RhymeLength = Int where 1 <= it <= most_syllables

pub type Tap = forward | skip | reverse
pub type Direction = clockwise | counterclockwise

pub table opposite(direction: Direction) -> Direction {
  :clockwise        => :counterclockwise
  :counterclockwise => :clockwise
}

// One whole time through the rhyme. `melody` has who sang each syllable.
pub data Verse { melody: List<Seat>, out: Seat }

// Where the hand is, and which way it's going. These are Count's fields of the same names.
data Hand { direction: Direction, next: Size, is_hand_on_singer: Bool }

pub type Count {
  pub readonly ring_size: RingSize,
  pub readonly rhyme_length: RhymeLength,
  // The children who are still in, in clockwise order.
  pub readonly singers: List<Seat>,
  pub readonly verses: List<Verse> = [],
  // Who has sung each syllable so far of the verse that's under way.
  pub readonly melody: List<Seat> = [],
  pub readonly direction: Direction = :clockwise,
  // The place in `singers` of the child whom a forward tap would land on.
  pub readonly next: Size = 0,
  // The hand is either on the singer before that one, or in the gap between the two.
  pub readonly is_hand_on_singer: Bool = false,
  // The hand as it was just before each syllable of `melody`.
  earlier_hands: List<Hand> = [],
}
  claim 0 <= @next < @singers.size
  claim if @is_hand_on_singer {
    @melody.last() == @singers[beside(@next, opposite(@direction), @singers.size)]
  }
  claim @earlier_hands.size == @melody.size
  claim every position, hand in @earlier_hands {
    hand.next < @singers.size
      and if hand.is_hand_on_singer {
        position > 0
          and @melody[position - 1]
            == @singers[beside(hand.next, opposite(hand.direction), @singers.size)]
      }
  }
  claim every seat in @singers { seat < @ring_size }
  claim every later in 0..@singers.size {
    every earlier in 0..later { @singers[earlier] < @singers[later] }
  }
  // Each completed rhyme has removed exactly one child, who had its last syllable.
  claim @singers.size + @verses.size == @ring_size
  claim @melody.size < @rhyme_length and if @singers.size == 1 { @melody.is_empty() }
  claim every verse in @verses {
    verse.melody.size == @rhyme_length and verse.melody.last() == verse.out
  }
  // A child who is out never rejoins the ring, or sings in a later verse.
  claim every verse in @verses { verse.out < @ring_size and not @singers.has(verse.out) }
  claim every seat in 0..@ring_size {
    @singers.has(seat) or any verse in @verses { verse.out == seat }
  }
  claim every seat in @melody { @singers.has(seat) }
  claim every later in 0..@verses.size {
    every earlier in 0..later { not @verses[later].melody.has(@verses[earlier].out) }
  }
  claim every method { @continues(old self) }
  claim every method except [take_back] { @syllables_sung() >= old @syllables_sung() }

// Whether this is still the earlier count. Nobody has come back in, and no finished verse has
// changed.
pub spec fn Count.continues(self, earlier: Count) -> Bool {
  @ring_size == earlier.ring_size
    and @rhyme_length == earlier.rhyme_length
    and (every seat in @singers { earlier.singers.has(seat) })
    and @verses.size >= earlier.verses.size
    and @verses[..earlier.verses.size] == earlier.verses
}

pub fn Count.new(ring_size: RingSize, rhyme_length: RhymeLength) -> Count {
  claim result.ring_size == ring_size and result.rhyme_length == rhyme_length
  claim result.is_new()

  Count { ring_size, rhyme_length, singers: List.filled_by(ring_size, seat => Seat(seat)) }
}

// Everybody is in, nothing has been sung, and the hand waits to go clockwise from the first seat.
pub spec fn Count.is_new(self) -> Bool {
  @singers.size == @ring_size
    and @syllables_sung() == 0
    and @next_singer() == 0
    and @direction == :clockwise
}

pub fn Count.has_begun(self) -> Bool { not @melody.is_empty() or not @verses.is_empty() }
pub fn Count.is_over(self) -> Bool { @singers.size == 1 }
pub fn Count.next_singer(self) -> Seat { @singers[@next] }
pub fn Count.syllables_sung(self) -> Int { @verses.size * @rhyme_length + @melody.size }

// The children who are out, in the order that they left.
pub fn Count.chord(self) -> List<Seat> {
  claim every seat in 0..@ring_size { result.has(seat) == not @singers.has(seat) }
  claim result.size == @verses.size and every i, verse in @verses { result[i] == verse.out }

  @verses.map(verse => verse.out)
}

// Who would sing if this tap came next.
pub fn Count.landing_of(self, tap: Tap) -> Seat? {
  if @is_over() { none } else { @singers[@landing(tap)] }
}

// Sings one syllable and returns who sang it, or returns none if only one child is left.
pub fn Count.tap(edit self, tap: Tap) -> Seat? {
  claim result == old @landing_of(tap)
  claim (result is none) == old @is_over()
  claim if result is none { identical(self, old self) }
  claim @ring_size == old @ring_size and @rhyme_length == old @rhyme_length
  claim if result is some(singer) {
    (old @singers).has(singer) and @syllables_sung() == old @syllables_sung() + 1
  }

  claim if result is some(singer) {
    if old @melody.size + 1 < @rhyme_length {
      @melody == old @melody + [singer] and @singers == old @singers and @verses == old @verses
    } else {
      @melody.is_empty()
        and @verses.size == old @verses.size + 1
        and @verses[..@verses.size - 1] == old @verses
        and @verses[@verses.size - 1].melody == old @melody + [singer]
        and every seat in old @singers { @singers.has(seat) == (seat != singer) }
    }
  }

  // The hand goes from neighbor to neighbor, and only a skip passes anybody over.
  claim if result is some(singer) {
    (@direction != old @direction) == (tap == :reverse)
      and @is_hand_on_singer == @singers.has(singer)
      and is_nearest(@singers, singer, @next_singer(), @direction)
      and match tap {
        :forward => singer == old @next_singer()
        :skip => is_nearest(old @singers, old @next_singer(), singer, @direction)
        :reverse => is_nearest(old @singers, old @turning_point(), singer, @direction)
      }
  }

  if @is_over() { return none }
  place = @landing(tap)
  singer = @singers[place]
  @earlier_hands.push(Hand {
    direction: @direction,
    next: @next,
    is_hand_on_singer: @is_hand_on_singer,
  })

  if tap == :reverse { @direction = opposite(@direction) }
  @melody.push(singer)
  @is_hand_on_singer = @melody.size < @rhyme_length
  @next = beside(place, @direction, @singers.size)
  if @melody.size == @rhyme_length {
    @verses.push(Verse { melody: replace(edit @melody, []), out: singer })
    @earlier_hands.clear()
    _ = @singers.remove(place)
    if @next > place { @next -= 1 }
  }

  singer
}

// Moves the hand so that a forward tap lands on this child, unless they're out. It isn't a tap, so
// it uses no syllable.
pub fn Count.start_from(edit self, seat: Seat) {
  claim if @singers.has(seat) { @next_singer() == seat } else { identical(self, old self) }
  claim identical(self, Count { ..old self, next: @next, is_hand_on_singer: @is_hand_on_singer })

  place = @singers.find(seat) else return
  if place == @next { return }
  @next = place
  @is_hand_on_singer = false
}

// A child who is out never rejoins, so the tap that ends a verse can't be taken back.
pub fn Count.can_take_back(self) -> Bool { not @melody.is_empty() }

pub fn Count.take_back(edit self) {
  claim @singers == old @singers and @verses == old @verses
  claim if old @can_take_back() {
    @syllables_sung() == old @syllables_sung() - 1 and @melody.is_prefix_of(old @melody)
  } else {
    identical(self, old self)
  }

  hand = @earlier_hands.pop() else return
  _ = @melody.pop()
  @direction = hand.direction
  @next = hand.next
  @is_hand_on_singer = hand.is_hand_on_singer
}

// These three say what a count would be after a step, and leave it as it is.
pub fn Count.after_tap(self, tap: Tap) -> Count {
  var ahead = copy self
  _ = ahead.tap(tap)
  ahead
}

pub fn Count.started_from(self, seat: Seat) -> Count {
  var ahead = copy self
  ahead.start_from(seat)
  ahead
}

pub fn Count.taken_back(self) -> Count {
  var behind = copy self
  behind.take_back()
  behind
}

// Taking back a tap gives the very count that it was made in, so that goes on as if it had never
// been made, and the tap before can be taken back in turn. `later` is the count after the tap and
// any moves of the hand.
pub proof fn take_back_undoes_tap(count: Count, tap: Tap, later: Count) {
  require identical(later, Count {
    ..count.after_tap(tap),
    next: later.next,
    is_hand_on_singer: later.is_hand_on_singer,
  })

  claim later.can_take_back() == (not count.is_over() and later.singers == count.singers)
  claim if later.can_take_back() { identical(later.taken_back(), count) }
}

// The place in `singers` that a tap would land on.
fn Count.landing(self, tap: Tap) -> Int {
  back = opposite(@direction)
  behind = beside(@next, back, @singers.size)
  match tap {
    :forward => @next
    :skip => beside(@next, @direction, @singers.size)
    :reverse => if @is_hand_on_singer { beside(behind, back, @singers.size) } else { behind }
  }
}

fn beside(place: Size, direction: Direction, size: Size) -> Int {
  match direction {
    :clockwise => if place == size - 1 { 0 } else { place + 1 }
    :counterclockwise => if place == 0 { size - 1 } else { place - 1 }
  }
}

// Whether going round from one seat reaches the other before any other singer.
spec fn is_nearest(singers: [Seat], from: Int, to: Int, direction: Direction) -> Bool {
  (first, last) = if direction == :clockwise { (from, to) } else { (to, from) }
  every seat in singers {
    if first < last { seat <= first or last <= seat } else { last <= seat <= first }
  }
}

// A reversal goes back from the child who has just sung. From a gap, it goes back from the child
// who would have been next.
spec fn Count.turning_point(self) -> Int {
  if @is_hand_on_singer and @melody.last() is some(seat) { seat } else { @next_singer() }
}
