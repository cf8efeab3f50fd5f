// Keeps the rhyme, the ring and the favorite, and shares them by a link. A count isn't kept.
import browser
import icons { Icon }
import json
import router
import storage
import widgets/dialog
import widgets/toasts
import ./autoplay
import ./game { Child, Game, Setup }
import ./own_ring { Kept, OwnRing }
import ./play

live saved = storage.slot("setup", OwnRing(Game.first().setup(), Kept {}), from_text: read_own)
live setup = play.game.setup()
var previous: Setup? = none

// Changes to a ring that came in a link go back into the address, so that a friend's link doesn't
// replace the player's own rhyme unless she says so.
pub var is_shared = linked_game() is not none

pub live kept = if @is_shared { Kept {} } else { @saved.value.work() }

pub fn opening_game() -> Game { linked_game() else own_game() }

fn own_game() -> Game { game_of(@saved.value.setup()) }
fn game_of(own: Setup) -> Game { Game.from(own) else Game.first() }

// A ring that can't be played gives way to the first one, before any of it counts as her own work.
fn read_own(text: Str) -> OwnRing? {
  own = try json.try_decode<OwnRing>(text)
  OwnRing(game_of(own.setup()).setup(), own.kept)
}

fn linked_game() -> Game? {
  Game.from(try json.try_decode<Setup>(try router.query("ring")))
}

fn follow_other_tab() {
  claim before play.load(_) { not play.game.count.has_begun() }

  if @is_shared or play.game.count.has_begun() or own_game().setup() == @setup { return }
  switch_to(play.game.updated_to(own_game()))
}

// This isn't an edit, so it leaves nothing to save.
fn switch_to(take other: Game) {
  @previous = other.setup()
  play.load(other)
}

// Only what has changed here is saved, so picking a favorite can't undo a rhyme from another tab.
// What other tabs have saved is taken up after that, so that it can't replace an unsaved edit.
task save {
  restart on @setup, @saved.value, play.game.count.has_begun()

  before = @previous else @setup
  @previous = @setup
  if @is_shared {
    router.replace("?ring={json.encode(@setup)}")
  } else if before != @setup {
    keep_edits(before, @setup)
  }

  follow_other_tab()
}

fn keep_as_own(change: pure fn(edit OwnRing)) {
  proved require not @is_shared

  @saved.change(change)
}

fn keep_edits(before: Setup, after: Setup) {
  proved require not @is_shared

  keep_as_own(newest => newest.set_setup(newest.setup().with_changes(before, after)))
}

// The save task sees only what has changed in this tab. A choice of what it already shows has to
// win over another tab's too, so each of these is saved as it's made.
pub fn keep_rhyme(used: Text) {
  if not @is_shared { keep_as_own(newest => newest.keep_rhyme(used)) }
}

pub fn keep_name_of(child: Child) {
  if not @is_shared { keep_as_own(newest => newest.rename(child.id(), child.name)) }
}

pub fn keep_tuning_of(children: List<Child>) {
  if not @is_shared { keep_as_own(newest => newest.tune_as(children)) }
}

pub fn keep_note_of(child: Child) {
  if not @is_shared {
    keep_as_own(newest => newest.pick_note(child.id(), child.note))
  }
}

pub fn restore_notes() {
  if not @is_shared { keep_as_own(newest => newest.restore_notes()) }
}

task report_damaged_link {
  if router.query("ring") is none or @is_shared { return }
  router.replace("?")
  toasts.show("That link is damaged, so here's your own ring.", kind: :warning)
}

// A friend's ring stays in the history when it's left, so Back returns to it and to its changes.
task follow_address {
  restart on router.url

  if @is_shared == (linked_game() is not none) { return }
  autoplay.stop()
  @is_shared = not @is_shared
  switch_to(opening_game())
}

action ask_to_adopt() {
  skip if running

  is_agreed = await dialog.confirm(
    "Make this ring your own?",
    detail: "Your own ring will be replaced by this rhyme, these children and this favorite.",
    accept: "Yes, replace it",
    decline: "No",
    is_destructive: true,
  )
  if is_agreed { adopt() }
}

fn adopt() {
  play.tell_apart_from(@saved.value.children)
  adopted = @setup
  @previous = adopted
  @saved.change(newest => newest.adopt(adopted))

  // If it couldn't be saved, the address has the only copy.
  if @saved.has_failed { return }
  @is_shared = false
  router.replace("?")
  toasts.show("This is now your own ring.", kind: :success)
}

action copy_link() {
  skip if running

  link = URL(window.location.href)
  link.search_params.set("ring", json.encode(@setup))
  if await Clipboard.write(link.href) {
    toasts.show("Copied a link to this rhyme and ring.", kind: :success)
  } else {
    toasts.show("This browser wouldn't copy the link.", kind: :error)
  }
}

pub view Sharing() {
  if @is_shared {
    <button class="ghost" on.click={router.push("?")}>
      <Icon name={icons.house}/>"Back to my own ring"
    </button>
    <button class="ghost" on.click={ask_to_adopt()}>
      <Icon name={icons.save}/>"Make this my own"
    </button>
  }
  <button class="ghost" aria-label="Copy link" on.click={copy_link()}>
    <Icon name={icons.link}/>
    <span class="wide-only">"Copy link"</span>
  </button>
}
