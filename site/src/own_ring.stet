// What the browser saves, and what each edit does to it. To *keep* a rhyme or notes is to hold on
// to them for My own and My notes. A link has only a Setup, so it can't carry what's kept.
import json { Json }
import ./child { Child, are_tuned_to, newcomer, seat_in, with_notes }
import ./count { Seat, fewest_children, most_children }
import ./game { Game, Setup }
import ./notes { Note, Tuning }
import ./rhyme { Rhyme, is_classic }

part proofs/own_ring

// The player's own rhyme and notes, which outlast a classic or a tuning. The notes are listed by
// their children's ids.
pub data Kept is Json { rhyme: Text? = none, notes: Map<Int, Note> = Map() }

// Browsers once saved a bare Setup. This repeats its three fields, and doesn't hold one, so that
// such a ring still reads as an OwnRing.
pub data OwnRing {
  rhyme: Text,
  children: List<Child>,
  favorite: Seat? = none,
  // This is none in one of those older rings, so read it by `kept()`.
  recorded: Kept? = none,
}

pub OwnRing is Json { recorded as "kept" }

pub fn OwnRing.new(setup: Setup, take recorded: Kept?) -> OwnRing {
  OwnRing { rhyme: setup.rhyme, children: setup.children, favorite: setup.favorite, recorded }
}

pub fn OwnRing.setup(self) -> Setup {
  Setup { rhyme: @rhyme, children: copy @children, favorite: @favorite }
}

pub fn OwnRing.kept(self) -> Kept {
  claim if @recorded is some(kept) {
    result == kept
  } else {
    is_tuning = any tuning: Tuning { are_tuned_to(@children, tuning) }
    result.rhyme == (if is_classic(@rhyme) { none } else { some(@rhyme) })
      and if is_tuning { result.notes.is_empty() } else { result.notes == notes_of(@children) }
  }

  @recorded else Kept {}.with_ring(@setup())
}

// No edit of the ring loses what's kept, whether it's a classic, a tuning or anything else.
fn OwnRing.set_setup(edit self, setup: Setup) {
  claim @setup() == setup and @kept() == old @kept()

  self = OwnRing(setup, @kept())
}

// From here to `remove_child`, each method saves one edit. Another tab may have changed the ring
// since this one read it, so they know a child by id, and replace only what was chosen.

pub fn OwnRing.use_rhyme(edit self, used: Str) {
  claim @setup() == Setup { ..old @setup(), rhyme: used }
  claim @kept() == if is_classic(used) { old @kept() } else { Kept { ..old @kept(), rhyme: used } }

  @recorded = @kept().with_rhyme(used)
  @rhyme = used
}

pub fn OwnRing.rename(edit self, id: Int, name: Str) {
  claim @rhyme == old @rhyme and @favorite == old @favorite and @kept() == old @kept()
  claim @children.size == old @children.size
  claim every seat, child in old @children {
    @children[seat] == if child.id() == id { Child { ..child, name } } else { child }
  }

  children = @children.map(child => if child.id() == id { Child { ..child, name } } else { child })
  @set_setup(Setup { ..@setup(), children })
}

// A child who isn't one of `tuned` has joined in another tab, and keeps their note.
pub fn OwnRing.tune_as(edit self, tuned: [Child]) {
  claim @rhyme == old @rhyme and @favorite == old @favorite and @kept() == old @kept()
  claim @children.size == old @children.size
  claim every seat, child in old @children {
    if tuned.any(other => other.id() == child.id()) {
      any other in tuned {
        other.id() == child.id() and @children[seat] == Child { ..child, note: other.note }
      }
    } else {
      @children[seat] == child
    }
  }

  @set_setup(Setup { ..@setup(), children: with_notes(@children, notes_of(tuned)) })
}

// Gives one child a note, and keeps the whole ring's. It does nothing if that child has left.
pub fn OwnRing.pick_note(edit self, id: Int, note: Note) {
  claim @rhyme == old @rhyme and @favorite == old @favorite and @kept().rhyme == old @kept().rhyme
  claim @children.size == old @children.size
  claim every seat, child in old @children {
    @children[seat] == if child.id() == id { Child { ..child, note } } else { child }
  }

  claim if old @children.any(child => child.id() == id) {
    @kept().notes == notes_of(@children)
  } else {
    identical(self, old self)
  }

  if @children.all(child => child.id() != id) { return }
  @children = @children.map(child => if child.id() == id { Child { ..child, note } } else { child })
  @recorded = Kept { ..@kept(), notes: notes_of(@children) }
}

pub fn OwnRing.restore_notes(edit self) {
  claim @kept() == old @kept()

  @set_setup(Setup { ..@setup(), children: with_notes(@children, @kept().notes) })
}

// Gives this child the crown, or else leaves nobody with it. It does nothing if they have left.
pub fn OwnRing.set_favorite(edit self, id: Int, is_favorite: Bool) {
  claim @setup() == Setup { ..old @setup(), favorite: @favorite } and @kept() == old @kept()
  claim if @children.all(child => child.id() != id) {
    @favorite == old @favorite
  } else if is_favorite {
    @favorite_id() == id
  } else {
    @favorite is none
  }

  seat = seat_in(@children, id)
  favorite = if seat is none { @favorite } else if is_favorite { seat } else { none }
  @set_setup(Setup { ..@setup(), favorite })
}

// `seat` is the one that the child has in their own tab.
pub fn OwnRing.add_child(edit self, seat: Size, added: Child) {
  spec place = min(seat, old @children.size)
  claim @rhyme == old @rhyme and @favorite_id() == old @favorite_id() and @kept() == old @kept()
  claim every child in old @children { @children.has(child) }
  claim if old @children.size >= most_children {
    @children == old @children
  } else {
    @children == (old @children)[..place] + [@children[place]] + (old @children)[place..]
      and @children[place].id() == added.id()
  }

  var children = @children
  if children.size < most_children {
    // Another tab's newcomer may have taken the same look, and then this one gets the next.
    is_taken = children.any(other => other.look == added.look)
    seated = if is_taken { newcomer(children, added.id()) } else { added }
    children.insert(min(seat, children.size), seated)
  }

  @reseat(children)
}

pub fn OwnRing.remove_child(edit self, id: Int) {
  claim @rhyme == old @rhyme and @kept() == old @kept()
  claim every child in old @children { child.id() == id or @children.has(child) }
  claim min(fewest_children, old @children.size) <= @children.size <= old @children.size
  claim if old @children.count(child => child.id() != id) >= fewest_children {
    @children.all(child => child.id() != id)
  }

  claim @has_same_favorite_as(old self)

  staying = @children.filter(child => child.id() != id)
  @reseat(if staying.size < fewest_children { copy @children } else { staying })
}

// Takes a ring from a link in place of this one.
pub fn OwnRing.adopt(edit self, setup: Setup) {
  spec is_tuning = any tuning: Tuning { are_tuned_to(setup.children, tuning) }
  claim @setup() == setup
  claim @kept().notes == if is_tuning { old @kept().notes } else { notes_of(setup.children) }
  claim @kept().rhyme == if is_classic(setup.rhyme) { old @kept().rhyme } else { some(setup.rhyme) }

  self = OwnRing(setup, @kept().with_ring(setup))
}

// The crown goes with its child to their new seat.
fn OwnRing.reseat(edit self, take children: List<Child>) {
  claim @rhyme == old @rhyme and @children == children and @kept() == old @kept()
  claim @has_same_favorite_as(old self)

  favorite = if @favorite_id() is some(id) { seat_in(children, id) } else { none }
  @set_setup(Setup { rhyme: @rhyme, children, favorite })
}

// If the earlier favorite has left, there has to be none.
spec fn OwnRing.has_same_favorite_as(self, earlier: OwnRing) -> Bool {
  if @children.any(child => earlier.favorite_id() == child.id()) {
    @favorite_id() == earlier.favorite_id()
  } else {
    @favorite is none
  }
}

fn OwnRing.favorite_id(self) -> Int? { @children.get(try @favorite)?.id() }

// Nothing says how this ring came to be, so whatever isn't a classic or a tuning counts as her own.
fn Kept.with_ring(self, ring: Setup) -> Kept {
  is_tuning = Tuning.all.any(tuning => are_tuned_to(ring.children, tuning))
  Kept {
    ..@with_rhyme(ring.rhyme),
    notes: if is_tuning { @notes } else { notes_of(ring.children) },
  }
}

fn notes_of(children: [Child]) -> Map<Int, Note> {
  claim every child in children { result.has(child.id()) }
  claim every id, note in result {
    any child in children { child.id() == id and child.note == note }
  }

  Map.of(children, child => (child.id(), child.note))
}

fn Kept.with_rhyme(self, used: Str) -> Kept {
  if is_classic(used) { self } else { Kept { ..self, rhyme: used } }
}
