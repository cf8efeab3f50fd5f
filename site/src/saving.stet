// Saves the player's own ring in the browser, and follows what her other tabs save. A count isn't
// saved.
import json
import storage
import ./game { Game, Setup }
import ./links
import ./own_ring { Kept, OwnRing }
import ./play

live saved = storage.slot("setup", OwnRing(Game.first().setup(), Kept {}), from_text: read_own)
live setup = play.game.setup()

pub live kept = if links.is_shared { Kept {} } else { @saved.value.kept() }

pub fn own_game() -> Game { game_of(@saved.value.setup()) }
fn game_of(own: Setup) -> Game { Game.from(own) else Game.first() }

// A ring that can't be played gives way to the first one, before any of it counts as her own work.
fn read_own(text: Str) -> OwnRing? {
  own = try json.try_decode<OwnRing>(text)
  OwnRing(game_of(own.setup()).setup(), own.recorded)
}

// Makes an edit to the newest saved ring. A link's ring goes into the address instead.
pub fn save(change: pure fn(edit OwnRing)) {
  if not links.is_shared { write(change) }
}

// This is a function of its own so that its condition is proved.
fn write(change: pure fn(edit OwnRing)) {
  proved require not links.is_shared

  @saved.change(change)
}

// Saves the link's ring in place of the player's own. Returns false if the browser wouldn't.
pub fn adopt() -> Bool {
  play.tell_apart_from(@saved.value.children)
  adopted = @setup
  @saved.change(own => own.adopt(adopted))
  not @saved.has_failed
}

// The address follows a link's ring, and the player's own ring follows what's saved.
task stay_in_step {
  restart on @setup, @saved.value, play.game.count.has_begun()

  if links.is_shared { links.write_address() } else { follow_other_tabs() }
}

fn follow_other_tabs() {
  claim before play.load(_) { not play.game.count.has_begun() }

  if play.game.count.has_begun() or own_game().setup() == @setup { return }
  play.load(play.game.updated_to(own_game()))
}
