// The game that this tab is playing, and the only code that changes it. Nothing here saves, so a
// control that edits the ring goes through edits.stet.
//
// A proof loses track of the vars at a call of the Choir, so a function that makes one can't claim
// what they hold. The claims in app.stet cover those too, by saying which may reach each of the
// methods that change the count.
import ./child { Child }
import ./choir { Choir }
import ./count { Seat, Tap, most_children }
import ./game { Game }
import ./layout
import ./links
import ./notes { Note, Tuning }
import ./rescue { Planner, tricks_in }
import ./rhyme { Rhyme }
import ./sound

// The syllable that was sung last, and who sang it.
pub data Sung { seat: Seat, syllable: Text }

pub var game = links.opening_game()
pub var latest: Sung? = none

// This goes on from one count to the next, so it tells two taps apart even if they leave the same
// game.
pub var taps_sung = 0

// The child whom the ring's editor shows.
pub var selected: Seat = 0
pub var hand_laps = resting_laps(@game)

// Where the hand was drawn just before each syllable of this verse. The count can't tell, since a
// hand in a gap may be resting there, or still pointing at the child who went out.
var earlier_laps: List<F64> = []

// The planner is slow to make, so it follows only the rhyme's length.
live rhyme_length = @game.count.rhyme_length
live planner = Planner(@rhyme_length)

// These are empty if there's no rescue, which otherwise has at least one tap.
pub live rescue = @game.favorite.map(seat => @planner.rescue(@game.count, seat) else []) else []
pub live tricks = tricks_in(@game.count, @rescue)

pub fn tap(kind: Tap) {
  claim Game.tap.calls.size == 1
  claim before Game.tap(_, tapped) { tapped == kind }

  // The child that it lands on is asked to sing, and nobody else is.
  claim sound.sing.calls.size == if Game.tap returned some(_) { 1 } else { 0 }
  claim before sound.sing(singer, _, _) { last Game.tap returned landed and landed == singer }

  position = @game.count.melody.size
  syllable = @game.rhyme.syllables[position].text
  seat = @game.tap(kind) else return
  @latest = Sung { seat, syllable }
  @taps_sung += 1
  sound.sing(seat, syllable)
  @earlier_laps.truncate(position)
  @earlier_laps.push(@hand_laps)
  target = layout.laps_of(seat, @game.count.ring_size)
  @hand_laps = layout.swing(@hand_laps, target, @game.count.direction)
}

// Returns false if no tap can be taken back.
pub fn take_back() -> Bool {
  claim result == old @game.count.can_take_back()
  claim Game.take_back.calls.size == if result { 1 } else { 0 }
  claim if hush never called { identical(@game, old @game) }
  claim before hush() {
    @game.setup() == old @game.setup() and identical(@game.count, (old @game.count).taken_back())
  }

  claim sound.sing never called

  if not @game.count.can_take_back() { return false }
  @game.take_back()
  @hand_laps = @earlier_laps[@game.count.melody.size]
  hush()
  true
}

pub fn load(take loaded: Game) {
  shown = @game.children[@selected].id()
  @game = loaded
  @selected = @game.seat_of(shown) else min(@selected, @game.children.size - 1)
  rest_hand()
}

pub fn start_over() {
  @game.start_over()
  rest_hand()
}

pub fn start_from(seat: Seat) {
  claim Game.start_from called
  claim before Game.start_from(_, start) { start == seat }

  before = @game.count.next_singer()
  @game.start_from(seat)
  if @game.count.next_singer() != before { rest_hand() }
}

pub fn set_favorite(seat: Seat?) {
  claim identical(@game.count, old @game.count)

  @game.set_favorite(seat)
}

pub fn set_rhyme(rhyme: Rhyme) {
  claim before Game.set_rhyme(current, chosen) { chosen == rhyme and chosen != current.rhyme }

  if rhyme == @game.rhyme { return }
  @game.set_rhyme(rhyme)
  rest_hand()
}

pub fn select(seat: Seat) {
  claim identical(@game, old @game)

  @selected = seat
}

pub fn select_neighbor(step: Int) {
  claim identical(@game, old @game)

  @selected = (@selected + step).floor_mod(@game.children.size)
}

pub fn rename(name: Str) {
  claim identical(@game.count, old @game.count)

  @game.rename(@selected, name)
}

// A child who is still in tries the note out. One who is out is heard in the chord instead.
pub fn set_note(note: Note) {
  claim if sound.sing never called { identical(@game.count, old @game.count) }
  claim before sound.sing(_, _, _) { identical(@game.count, old @game.count) }
  claim before sound.sing(singer, _, _) { @game.count.singers.has(singer) }

  @game.set_note(@selected, note)
  if @game.count.singers.has(@selected) { sound.sing(@selected, "la") }
}

pub fn retune(tuning: Tuning) {
  claim identical(@game.count, old @game.count)

  @game.retune(tuning)
}

pub fn restore_notes(picked: Map<Int, Note>) {
  claim identical(@game.count, old @game.count)

  @game.restore_notes(picked)
}

pub fn add_child() {
  @game.add_child(new_serial())
  @selected = @game.children.size - 1
  rest_hand()
}

pub fn remove_child() {
  @game.remove_child(@selected)
  @selected = min(@selected, @game.children.size - 1)
  rest_hand()
}

pub fn tell_apart_from(known: [Child]) {
  claim identical(@game.count, old @game.count)

  @game.tell_apart_from(known, new_serial())
}

// It's random so that two tabs don't give out the same one, and it can't be taken for a look.
fn new_serial() -> Int { most_children + Random.below(1_000_000_000_000_000) }

fn hush() {
  Choir.cut_short()
  @latest = none
}

fn rest_hand() {
  hush()
  @hand_laps = layout.swing_shortest(@hand_laps, resting_laps(@game))
}

// Until it's tapped, the hand waits half a seat short of the next singer.
fn resting_laps(of: Game) -> F64 {
  half_seat = 0.5 / F64(of.count.ring_size) * layout.sign(of.count.direction)
  layout.laps_of(of.count.next_singer(), of.count.ring_size) - half_seat
}
