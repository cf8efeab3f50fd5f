// A game is a rhyme, a ring of children and the count that's going round them.
import json { Json }
import ./child { Child, Look, are_distinct, newcomer, numbered, seat_in, stock_child, with_notes }
import ./count { Count, RingSize, Seat, Tap, fewest_children, most_children }
import ./forecast
import ./notes { Note, Tuning }
import ./rhyme { Rhyme, classics }

// What's saved, and what goes in a link.
pub data Setup is Json { rhyme: Text, children: List<Child>, favorite: Seat? = none }

pub type Game {
  pub readonly rhyme: Rhyme,
  pub readonly children: List<Child>,
  pub readonly favorite: Seat? = none,
  pub readonly count: Count,
}
  claim @count.ring_size == @children.size and @count.rhyme_length == @rhyme.syllables.size
  claim if @favorite is some(seat) { seat < @children.size }
  claim are_distinct(@children)
  // Only these four start a new count, so nothing else can bring back a child who is out.
  claim every method except [start_over, set_rhyme, add_child, remove_child] {
    @count.continues(old @count)
      and identical(@rhyme, old @rhyme)
      and @children.size == old @children.size
  }
  // Apart from those, only a tap, taking one back or moving the hand touches the count at all.
  claim every method except [
    start_over,
    set_rhyme,
    add_child,
    remove_child,
    tap,
    take_back,
    start_from,
  ] { identical(@count, old @count) }

pub fn Game.first() -> Game {
  rhyme = Rhyme(classics[0].source) catch _ { panic("the classics are all rhymes") }
  children = List.filled_by(7, seat => stock_child(Look(seat), Tuning.playground.notes[seat]))
  Game { count: Count(7, rhyme.length()), rhyme, children }
}

pub fn Game.setup(self) -> Setup {
  Setup { rhyme: @rhyme.source, children: @children, favorite: @favorite }
}

// Returns none if the setup has no rhyme, or too few or too many children. One that was written
// by hand may not tell its children apart, and then they're numbered.
pub fn Game.from(setup: Setup) -> Game? {
  claim if result is some(game) {
    game.count.is_new()
      and game.children.size == setup.children.size
      and every seat, child in game.children {
        child == Child { ..setup.children[seat], serial: child.serial }
      }
  }

  claim if result is some(game) and are_distinct(setup.children) { game.children == setup.children }
  claim if result is some(game) {
    is_in_ring = setup.favorite is some(seat) and seat < setup.children.size
    game.rhyme.source == setup.rhyme
      and game.favorite == if is_in_ring { setup.favorite } else { none }
  }

  rhyme = Rhyme(setup.rhyme) catch _ { return none }
  size = try RingSize.of(setup.children.size)
  children = if are_distinct(setup.children) { setup.children } else { numbered(setup.children) }
  var game = Game { count: Count(size, rhyme.length()), rhyme, children }
  game.set_favorite(setup.favorite)
  game
}

// The other game, but with this one's count if only names, notes or the favorite differ.
pub fn Game.updated_to(self, take other: Game) -> Game {
  claim result.setup() == other.setup()
  claim if @rhyme == other.rhyme and @ids() == other.ids() {
    identical(result.count, @count)
  } else {
    identical(result.count, other.count)
  }

  if @rhyme != other.rhyme or @ids() != other.ids() { return other }
  Game { ..other, count: @count }
}

fn Game.ids(self) -> List<Int> { @children.map(child => child.id()) }

pub fn Game.seat_of(self, id: Int) -> Seat? { seat_in(@children, id) }

pub fn Game.name_of(self, seat: Seat) -> Text { @children[seat].label() }
pub fn Game.note_of(self, seat: Seat) -> Note { @children[seat].note }

pub fn Game.is_under_way(self) -> Bool {
  claim result == (@count.syllables_sung() > 0 and @count.singers.size > 1)

  @count.has_begun() and not @count.is_over()
}

pub fn Game.suggested_start(self) -> Seat? {
  claim (result is not none) == (@favorite is some(seat) and @count.singers.has(seat))
  claim if result is some(start) {
    @count.singers.has(start) and @favorite == forecast.last_singer(@count.started_from(start))
  }

  forecast.suggested_start(@count, try @favorite)
}

pub fn Game.tap(edit self, tap: Tap) -> Seat? {
  claim result == old @count.landing_of(tap)
  claim identical(self, Game { ..old self, count: (old @count).after_tap(tap) })
  claim @count.syllables_sung() == old @count.syllables_sung() + if result is none { 0 } else { 1 }

  @count.tap(tap)
}

pub fn Game.take_back(edit self) {
  claim identical(self, Game { ..old self, count: (old @count).taken_back() })
  claim @setup() == old @setup() and @count.chord() == old @count.chord()

  @count.take_back()
}

pub fn Game.start_from(edit self, seat: Seat) {
  claim identical(self, Game { ..old self, count: (old @count).started_from(seat) })
  claim @count.singers == old @count.singers
  claim @count.syllables_sung() == old @count.syllables_sung()

  @count.start_from(seat)
}

pub fn Game.start_over(edit self) {
  claim @count.is_new() and identical(self, Game { ..old self, count: @count })

  @count = Count(@count.ring_size, @count.rhyme_length)
}

// A new rhyme starts a new count.
pub fn Game.set_rhyme(edit self, take rhyme: Rhyme) {
  claim @count.is_new() and identical(self, Game { ..old self, rhyme, count: @count })

  @count = Count(@count.ring_size, rhyme.length())
  @rhyme = rhyme
}

pub fn Game.set_favorite(edit self, favorite: Seat?) {
  spec is_in_ring = if favorite is some(seat) { seat < old @children.size }
  claim identical(self, if is_in_ring { Game { ..old self, favorite } } else { old self })

  if favorite is some(seat) and seat >= @children.size { return }
  @favorite = favorite
}

pub fn Game.rename(edit self, seat: Seat, name: Str) {
  claim @favorite == old @favorite
  claim every place, child in old @children {
    @children[place] == if place == seat { Child { ..child, name } } else { child }
  }

  @children[seat].name = name
}

pub fn Game.set_note(edit self, seat: Seat, note: Note) {
  claim @favorite == old @favorite
  claim every place, child in old @children {
    @children[place] == if place == seat { Child { ..child, note } } else { child }
  }

  @children[seat].note = note
}

pub fn Game.retune(edit self, tuning: Tuning) {
  claim @favorite == old @favorite
  claim every seat, child in old @children {
    @children[seat] == Child { ..child, note: tuning.notes[seat] }
  }

  for seat in 0..@children.size { @children[seat].note = tuning.notes[seat] }
}

// The notes are listed by their children's ids.
pub fn Game.restore_notes(edit self, picked: Map<Int, Note>) {
  claim @favorite == old @favorite
  claim every seat, child in old @children {
    @children[seat]
      == if picked.get(child.id()) is some(note) { Child { ..child, note } } else { child }
  }

  claim (old self).can_restore(picked) == (@children != old @children)
  claim not @can_restore(picked)

  @children = with_notes(@children, picked)
}

pub fn Game.can_restore(self, picked: Map<Int, Note>) -> Bool {
  @children.any(child => picked.get(child.id()) is some(note) and note != child.note)
}

// Every browser's first ring has the same ids. So a child from a link is one of `known` only if
// their name is the same too, and otherwise gets a new serial.
pub fn Game.tell_apart_from(edit self, known: [Child], first_serial: Int) {
  require @children.all(child => not (first_serial <= child.id() < first_serial + most_children))
  claim @favorite == old @favorite
  claim every seat, child in old @children {
    is_known = any other in known { other.id() == child.id() and other.name == child.name }
    @children[seat] == if is_known { child } else { Child { ..child, serial: first_serial + seat } }
  }

  @children = List.filled_by(@children.size, seat => {
    child = @children[seat]
    is_known = known.any(other => other.id() == child.id() and other.name == child.name)
    if is_known { child } else { Child { ..child, serial: first_serial + seat } }
  })
}

// Only the rhyme changes who is in the ring while a count is under way.
pub fn Game.can_add(self) -> Bool { not @is_under_way() and @children.size < most_children }
pub fn Game.can_remove(self) -> Bool { not @is_under_way() and @children.size > fewest_children }

pub fn Game.add_child(edit self, serial: Int) {
  require @seat_of(serial) is none
  claim if old @is_under_way() or old @children.size == most_children {
    identical(self, old self)
  } else {
    @count.is_new() and @children[..@children.size - 1] == old @children
  }

  claim @favorite == old @favorite and identical(@rhyme, old @rhyme)

  if not @can_add() { return }
  @children.push(newcomer(@children, serial))
  @count = Count(@children.size, @count.rhyme_length)
}

pub fn Game.remove_child(edit self, seat: Seat) {
  claim if old @is_under_way() or old @children.size == fewest_children {
    identical(self, old self)
  } else {
    @count.is_new() and @children == (old @children)[..seat] + (old @children)[seat + 1..]
  }

  claim identical(@rhyme, old @rhyme)
  claim if old @favorite is some(before) and before != seat { @favorite is not none }

  // The favorite is still the same child, though their seat may have changed.
  claim if @favorite is some(now) {
    old @favorite is some(before) and @children[now] == (old @children)[before]
  }

  if not @can_remove() { return }
  _ = @children.remove(seat)
  @count = Count(@children.size, @count.rhyme_length)
  favorite = @favorite else return
  if favorite == seat { @favorite = none } else if favorite > seat { @favorite = favorite - 1 }
}
