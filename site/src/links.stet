// A ring in a link: copying one, playing the one that's in the address, and going between that and
// the player's own.
import browser
import icons { Icon }
import json
import router
import widgets/dialog
import widgets/toasts
import ./autoplay
import ./game { Game, Setup }
import ./play
import ./saving

// Changes to a ring that came in a link go back into the address, so that a friend's link doesn't
// replace the player's own rhyme unless she says so.
pub var is_shared = linked_game() is not none

pub fn opening_game() -> Game { linked_game() else saving.own_game() }

fn linked_game() -> Game? {
  Game.from(try json.try_decode<Setup>(try router.query("ring")))
}

pub fn write_address() { router.replace("?ring={json.encode(play.game.setup())}") }

task report_damaged_link {
  if router.query("ring") is none or @is_shared { return }
  router.replace("?")
  toasts.show("That link is damaged, so here's your own ring.", kind: :warning)
}

// A friend's ring stays in the history when it's left, so Back returns to it and to its changes.
task follow_address {
  restart on router.url

  if @is_shared == (linked_game() is not none) { return }
  autoplay.stop()
  @is_shared = not @is_shared
  play.load(opening_game())
}

action ask_to_adopt() {
  skip if running

  is_agreed = await dialog.confirm(
    "Make this ring your own?",
    detail: "Your own ring will be replaced by this rhyme, these children and this favorite.",
    accept: "Yes, replace it",
    decline: "No",
    is_destructive: true,
  )
  if not is_agreed { return }

  // If it couldn't be saved, the address has the only copy.
  if not saving.adopt() { return }
  @is_shared = false
  router.replace("?")
  toasts.show("This is now your own ring.", kind: :success)
}

action copy_link() {
  skip if running

  link = URL(window.location.href)
  link.search_params.set("ring", json.encode(play.game.setup()))
  if await Clipboard.write(link.href) {
    toasts.show("Copied a link to this rhyme and ring.", kind: :success)
  } else {
    toasts.show("This browser wouldn't copy the link.", kind: :error)
  }
}

pub view Sharing() {
  if @is_shared {
    <button class="ghost" on.click={router.push("?")}>
      <Icon name={icons.house}/>"Back to my own ring"
    </button>
    <button class="ghost" on.click={ask_to_adopt()}>
      <Icon name={icons.save}/>"Make this my own"
    </button>
  }
  <button class="ghost" aria-label="Copy link" on.click={copy_link()}>
    <Icon name={icons.link}/>
    <span class="wide-only">"Copy link"</span>
  </button>
}
