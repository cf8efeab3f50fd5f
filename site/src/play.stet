// The page's state, and everything that changes it.
import ./choir { Choir }
import ./count { Seat, Tap }
import ./game { Game }
import ./layout
import ./rhyme { Rhyme }
import ./sound

// The syllable that was sung last, and who sang it.
pub data Sung { seat: Seat, syllable: Text }

pub var game = Game.first()
pub var latest: Sung? = none
pub var hand_laps = resting_laps(@game)

pub fn tap(kind: Tap) {
  syllable = @game.rhyme.syllables[@game.count.melody.size].text
  seat = @game.tap(kind) else return
  @latest = Sung { seat, syllable }
  sound.sing(seat, syllable)
  target = layout.laps_of(seat, @game.count.ring_size)
  @hand_laps = layout.swing(@hand_laps, target, @game.count.direction)
}

pub fn start_over() {
  @game.start_over()
  rest_hand()
}

pub fn start_from(seat: Seat) {
  before = @game.count.next_singer()
  @game.start_from(seat)
  if @game.count.next_singer() != before { rest_hand() }
}

pub fn set_favorite(seat: Seat?) { @game.set_favorite(seat) }

pub fn set_rhyme(rhyme: Rhyme) {
  if rhyme == @game.rhyme { return }
  @game.set_rhyme(rhyme)
  rest_hand()
}

fn rest_hand() {
  Choir.cut_short()
  @latest = none
  @hand_laps = layout.swing_shortest(@hand_laps, resting_laps(@game))
}

// Until it's tapped, the hand waits half a seat short of the next singer.
fn resting_laps(of: Game) -> F64 {
  half_seat = 0.5 / F64(of.count.ring_size) * layout.sign(of.count.direction)
  layout.laps_of(of.count.next_singer(), of.count.ring_size) - half_seat
}
