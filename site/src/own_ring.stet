// What the browser saves: the player's ring, and the work of hers that a classic has replaced. A
// link has only a Setup, so it can't carry what's kept.
import json { Json }
import ./count { Seat }
import ./game { Child, Setup }
import ./rhyme { is_classic }

pub data Kept is Json { rhyme: Text? = none }

// `kept` is none in a ring that was saved before anything was kept.
pub data OwnRing is Json {
  rhyme: Text,
  children: List<Child>,
  favorite: Seat? = none,
  kept: Kept? = none,
}

pub fn OwnRing.new(setup: Setup, take kept: Kept?) -> OwnRing {
  OwnRing { rhyme: setup.rhyme, children: setup.children, favorite: setup.favorite, kept }
}

pub fn OwnRing.setup(self) -> Setup {
  Setup { rhyme: @rhyme, children: @children, favorite: @favorite }
}

pub fn OwnRing.work(self) -> Kept {
  claim if @kept is some(kept) {
    result == kept
  } else {
    result.rhyme == if is_classic(@rhyme) { none } else { some(@rhyme) }
  }

  @kept else Kept {}.with_rhyme(@rhyme)
}

// No edit of the ring loses what's kept, whether it's a classic or anything else.
pub fn OwnRing.set_setup(edit self, setup: Setup) {
  claim @setup() == setup and @work() == old @work()

  self = OwnRing(setup, @work())
}

pub fn OwnRing.keep_rhyme(edit self, used: Str) {
  claim @setup() == old @setup()
  claim @work() == if is_classic(used) { old @work() } else { Kept { ..old @work(), rhyme: used } }

  @kept = @work().with_rhyme(used)
}

fn Kept.with_rhyme(self, used: Str) -> Kept {
  if is_classic(used) { self } else { Kept { ..self, rhyme: used } }
}
