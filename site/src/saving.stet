// Keeps the rhyme, the ring and the favorite, and shares them by a link. A count isn't kept.
import browser
import icons { Icon }
import json
import router
import storage
import widgets/dialog
import widgets/toasts
import ./autoplay
import ./game { Child, Game, Setup }
import ./own_ring { Kept, OwnRing }
import ./play

live saved = storage.slot("setup", OwnRing(Game.first().setup(), Kept {}), from_text: read_own)
live setup = play.game.setup()

// Changes to a ring that came in a link go back into the address, so that a friend's link doesn't
// replace the player's own rhyme unless she says so.
pub var is_shared = linked_game() is not none

pub live kept = if @is_shared { Kept {} } else { @saved.value.work() }

pub fn opening_game() -> Game { linked_game() else own_game() }

fn own_game() -> Game { game_of(@saved.value.setup()) }
fn game_of(own: Setup) -> Game { Game.from(own) else Game.first() }

// A ring that can't be played gives way to the first one, before any of it counts as her own work.
fn read_own(text: Str) -> OwnRing? {
  own = try json.try_decode<OwnRing>(text)
  OwnRing(game_of(own.setup()).setup(), own.kept)
}

fn linked_game() -> Game? {
  Game.from(try json.try_decode<Setup>(try router.query("ring")))
}

// Makes an edit to the newest saved ring. A link's ring goes into the address instead, by the task
// below.
pub fn save(change: pure fn(edit OwnRing)) {
  if not @is_shared { write(change) }
}

// This is a function of its own so that its condition is proved.
fn write(change: pure fn(edit OwnRing)) {
  proved require not @is_shared

  @saved.change(change)
}

// The address follows a link's ring, and the player's own ring follows what's saved.
task stay_in_step {
  restart on @setup, @saved.value, play.game.count.has_begun()

  if @is_shared { router.replace("?ring={json.encode(@setup)}") } else { follow_other_tabs() }
}

fn follow_other_tabs() {
  claim before play.load(_) { not play.game.count.has_begun() }

  if play.game.count.has_begun() or own_game().setup() == @setup { return }
  play.load(play.game.updated_to(own_game()))
}

task report_damaged_link {
  if router.query("ring") is none or @is_shared { return }
  router.replace("?")
  toasts.show("That link is damaged, so here's your own ring.", kind: :warning)
}

// A friend's ring stays in the history when it's left, so Back returns to it and to its changes.
task follow_address {
  restart on router.url

  if @is_shared == (linked_game() is not none) { return }
  autoplay.stop()
  @is_shared = not @is_shared
  play.load(opening_game())
}

action ask_to_adopt() {
  skip if running

  is_agreed = await dialog.confirm(
    "Make this ring your own?",
    detail: "Your own ring will be replaced by this rhyme, these children and this favorite.",
    accept: "Yes, replace it",
    decline: "No",
    is_destructive: true,
  )
  if is_agreed { adopt() }
}

fn adopt() {
  play.tell_apart_from(@saved.value.children)
  adopted = @setup
  @saved.change(newest => newest.adopt(adopted))

  // If it couldn't be saved, the address has the only copy.
  if @saved.has_failed { return }
  @is_shared = false
  router.replace("?")
  toasts.show("This is now your own ring.", kind: :success)
}

action copy_link() {
  skip if running

  link = URL(window.location.href)
  link.search_params.set("ring", json.encode(@setup))
  if await Clipboard.write(link.href) {
    toasts.show("Copied a link to this rhyme and ring.", kind: :success)
  } else {
    toasts.show("This browser wouldn't copy the link.", kind: :error)
  }
}

pub view Sharing() {
  if @is_shared {
    <button class="ghost" on.click={router.push("?")}>
      <Icon name={icons.house}/>"Back to my own ring"
    </button>
    <button class="ghost" on.click={ask_to_adopt()}>
      <Icon name={icons.save}/>"Make this my own"
    </button>
  }
  <button class="ghost" aria-label="Copy link" on.click={copy_link()}>
    <Icon name={icons.link}/>
    <span class="wide-only">"Copy link"</span>
  </button>
}
