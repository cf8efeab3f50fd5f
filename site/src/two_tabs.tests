// The player's own ring, open in two tabs at once.
import random
import test_tabs { BrowserTab, css, open_tab }
import ./choir { Choir }
import ./helpers {
  SilentChoir, crowned, forward, lyrics, name_list, names, next_up, note_list, open_saved_text,
  own_rhyme, progress, saved_text, shirts, use_classic, use_rhyme,
}
import ./saving_helpers {
  Edit, Ring, bos_edits, devs_edits, each_of, edits_of_child, make_edit, open_small_ring, ring_of,
}

with test_tabs, Choir = SilentChoir {}

// Saves a change from elsewhere, while this tab goes on showing the old ring. Either its count has
// begun, or it's frozen and doesn't hear the save.
fn leave_behind(tab: BrowserTab, is_frozen: Bool, change: fn(BrowserTab)) {
  if not is_frozen {
    tab.focus("Sound")  // In a name's field, the keys would only type.
    forward(tab, 4)
  }

  other = open_saved_text(saved_text(tab), browser: "another")
  change(other)
  tab.store(:local, "setup", saved_text(other), is_heard: not is_frozen)
}

// When a tab follows the other.

test "another tab's changes are followed, but not during a count" {
  first = open_tab("/")
  second = open_tab("/")
  use_rhyme(first, "one two")
  expect lyrics(second) == "one two"
  forward(second, 1)
  use_rhyme(first, "three four")
  expect lyrics(second) == "one two" and lyrics(first) == "three four"
}

test "another tab's changes never touch a count that has begun" {
  first = open_tab("/")
  use_rhyme(first, "one two")
  second = open_tab("/")
  verses = each(1, 6)
  forward(second, verses * 2)
  first.click("Remove")
  use_rhyme(first, "three")
  expect second.count(css(".child")) == 7 and second.count(css(".child.out")) == verses
}

test "a name, a note or a favorite from another tab leaves the hand where it was put" {
  first = open_tab("/")
  second = open_tab("/")
  second.click("Esme, C5")
  second.click("Count from here")
  first.type("Name", "Zoë")
  first.click("B4")
  first.click("Favorite Dev")
  expect second.is_visible("Zoë, B4") and crowned(second) == "Dev"
  expect next_up(second) == "Esme"

  // These start a new count, as they do in the tab that they're made in.
  if each(true, false) { use_rhyme(first, "one two") } else { first.click("Add a child") }
  expect next_up(second) == "Zoë"
}

test "the ring's editor stays with its child when another tab shifts the seats" {
  first = open_small_ring()
  first.click("Cleo, G4")
  make_edit(open_tab("/"), :remove_child(each("Ada", "Bo", "Dev")))
  first.click("B5")
  expect first.value("Name") == "Cleo" and first.is_visible("Cleo, B5")
}

test "Start over takes up a rhyme that came from another tab during the count" {
  first = open_tab("/")
  second = open_tab("/")
  forward(second, 1)
  use_rhyme(first, "one two")
  second.click("Start over")
  expect lyrics(second) == "one two"
}

test "taking back the first tap takes up another tab's changes, and keeps this one's" {
  first = open_tab("/")
  second = open_tab("/")
  forward(second, 2)
  use_rhyme(first, "one two")
  second.type("Name", "Zoë")
  second.click("B4")
  second.click("Favorite Dev")
  second.click("Take back")
  expect lyrics(second).starts_with("Ap-")
  second.click("Take back")
  expect lyrics(second) == "one two" and second.is_visible("Zoë, B4")
  expect crowned(second) == "Dev"
}

test "a tab shows what's saved whenever its count is waiting for a first tap" {
  set_time_limit(3m)
  first = open_small_ring()
  second = open_tab("/")
  forward(second, 3)
  make_edit(first, each_of(bos_edits))
  match each("start over", "rhyme", "add", "remove") {
    "start over" => second.click("Start over")
    "rhyme" => make_edit(second, :rhyme("sing Dev"))
    "add" => make_edit(second, :add_child("Pal B5", "B5"))
    else => make_edit(second, :remove_child("Dev"))
  }

  expect second.count(css(".child.out")) == 0
  expect ring_of(second) == ring_of(open_tab("/"))
}

// Edits of different things are both saved.

test "two tabs that change different things keep both" {
  first = open_tab("/")
  second = open_tab("/")
  forward(second, 1)
  use_rhyme(first, "three four")
  second.click("Favorite Dev")
  first.reload()
  expect lyrics(first) == "three four"
  expect crowned(first) == "Dev"
}

test "picking a favorite during a count keeps a name that was typed in another tab" {
  first = open_tab("/")
  second = open_tab("/")
  forward(second, 1)
  first.type("Name", "Zoë")
  second.click("Favorite Dev")
  expect names(first) == "Zoë Bo Cleo Dev Esme Finn Gia"
  expect crowned(first) == "Dev"
}

test "a child who is added in each of two tabs gets their own look and note" {
  first = open_tab("/")
  use_rhyme(first, "la")
  forward(first, 6)
  second = open_tab("/")
  second.click("Add a child")
  expect second.is_visible("Hugo, G5")
  first.click("Add a child")
  for tab in [first, second] {
    expect names(tab) == "Ada Bo Cleo Dev Esme Finn Gia Isla Hugo"
    expect shirts(tab) == "C4 E4 G4 A4 C5 E5 D5 D4 G5"
  }

  expect first.value("Name") == "Isla"
}

// Each tab seats its own newcomer last, so two newcomers may stand in either order.
fn sorted_by_name(ring: Ring) -> Ring {
  children = List.filled_by(ring.names.size, seat => (ring.names[seat], ring.notes[seat])).sorted()
  Ring { ..ring, names: children.map(child => child.0), notes: children.map(child => child.1) }
}

test "an edit in each of two tabs comes to the same as both in one" {
  set_time_limit(3m)
  (earlier, later) = (each_of(bos_edits), each_of(devs_edits))
  first = open_small_ring()
  second = open_tab("/")
  forward(second, 3)
  make_edit(first, earlier)
  make_edit(second, later)

  alone = open_small_ring(browser: "another")
  make_edit(alone, earlier)
  make_edit(alone, later)
  expect sorted_by_name(ring_of(first)) == sorted_by_name(ring_of(alone))
}

// A tab that's frozen in the background isn't told what the others save.
test "an edit keeps what another tab saved unheard" {
  set_time_limit(2m)
  change = each_of(devs_edits)
  alone = open_small_ring(browser: "another")
  make_edit(alone, :rhyme("sing Bo"))
  make_edit(alone, :name("Bo", "Bo 2"))
  tab = open_small_ring()
  tab.store(:local, "setup", saved_text(alone), is_heard: false)
  make_edit(tab, change)
  make_edit(alone, change)
  expect ring_of(open_tab("/")) == ring_of(alone) and ring_of(tab) == ring_of(alone)
}

// Of two edits of the same thing, the later is saved whole.

test "the later tuning wins whole, and another tab's name stays" {
  first = open_tab("/")
  forward(first, 1)
  second = open_tab("/")
  second.click("Lullaby")
  second.click("Bo, A4")
  second.type("Name", "Ben")
  first.click("Do re mi")
  first.click("Take back")
  for tab in [first, second, open_tab("/")] {
    expect shirts(tab) == "C4 D4 E4 F4 G4 A4 B4" and names(tab) == "Ada Ben Cleo Dev Esme Finn Gia"
  }
}

test "a rhyme that's used again wins, and the count goes on" {
  first = open_tab("/")
  forward(first, 1)
  second = open_tab("/")
  use_rhyme(second, "tab two rhyme")
  use_classic(first, "Apples, peaches")
  expect progress(first) == "Verse 1 of 6 · 1 of 14 sung"
  first.click("Start over")
  for tab in [first, second] {
    expect lyrics(tab).starts_with("Ap- ples,") and own_rhyme(tab) == "tab two rhyme"
  }
}

test "a choice wins again, though its tab still shows it" {
  set_time_limit(2m)
  (mine, theirs) = each<(Edit, Edit)>(
    (:rhyme("one two"), :rhyme("three four")),
    (:name("Z", "Z"), :name("Z", "P")),
    (:note("Z", "B4"), :note("Z", "B5")),
    (:tuning("Do re mi"), :tuning("Lullaby")),
  )
  tab = open_small_ring()

  // A name is typed a key at a time, so only one of a single letter is typed again with no change.
  make_edit(tab, :name("Ada", "Z"))
  make_edit(tab, mine)
  chosen = ring_of(tab)
  leave_behind(tab, each(false, true), other => make_edit(other, theirs))
  expect ring_of(open_tab("/")) != chosen
  make_edit(tab, mine)
  expect ring_of(open_tab("/")) == chosen
}

test "a later tuning gives each child the note that its tab showed, and a newcomer keeps theirs" {
  set_time_limit(2m)
  tab = open_small_ring()
  leave_behind(tab, false, other => {
    other.click("Lullaby")
    make_edit(other, :remove_child("Bo"))
    make_edit(other, :add_child("Pal B5", "B5"))
  })

  tab.click("Do re mi")
  tab.click("Start over")
  expect name_list(tab) == ["Ada", "Cleo", "Dev", "Pal B5"] and shirts(tab) == "C4 E4 F4 B5"
}

test "My notes in a frozen tab gives the newest of them whole" {
  tab = open_small_ring()
  tab.click("B5")
  tab.click("Lullaby")
  leave_behind(tab, true, other => make_edit(other, :note("Bo", "C6")))
  tab.click("My notes")
  expect shirts(tab) == "D4 C6 F4 C5" and shirts(open_tab("/")) == shirts(tab)
}

// There's little to choose from, so a tab often chooses what it already shows. A third tab only
// watches what's saved.
test "of two tabs' choices the later is saved whole, and all else stays" {
  set_time_limit(5m)
  watcher = open_small_ring()
  use_rhyme(watcher, "one two")
  tabs = [open_tab("/"), open_tab("/")]
  var rng = random.new(each(0..4)), expected = ring_of(watcher), crowned_seat: Int? = 0
  for _ in 0..40 {
    (tab, seat, is_first) = (tabs[rng.below(2)], rng.below(2), rng.below(2) == 0)
    for counting in tabs {
      if counting.is_enabled("Add a child") { counting.press_in("Sound", "f") }
    }

    child = name_list(tab)[seat]
    match rng.below(7) {
      0 => {
        expected.rhyme = if is_first { "one two" } else { "three four" }
        make_edit(tab, :rhyme(expected.rhyme))
      }
      1 => {
        expected.names[seat] = if is_first { "{seat}" } else { "{seat + 2}" }
        make_edit(tab, :name(child, expected.names[seat]))
      }
      2 => {
        expected.notes[seat] = if is_first { "C4" } else { "D4" }
        make_edit(tab, :note(child, expected.notes[seat]))
      }
      3 => {
        make_edit(tab, :tuning(if is_first { "Do re mi" } else { "Lullaby" }))
        expected.notes = note_list(tab)
      }
      4 => if tab.is_visible("My notes") {
        make_edit(tab, :my_notes)
        expected.notes = note_list(tab)
      }
      5 => {
        make_edit(tab, :favorite(child))
        crowned_seat = if crowned(tab).is_empty() { none } else { seat }
      }
      else => tab.click("Start over")
    }

    expected.crowned = if crowned_seat is some(at) { expected.names[at] } else { "" }
    expect ring_of(watcher) == expected
  }
}

// An edit for a child who has left lands on nobody.

test "a name, a note or a crown for a child who has left doesn't go to a newcomer" {
  first = open_tab("/")
  second = open_tab("/")
  forward(first, 1)
  make_edit(second, :remove_child("Bo"))
  second.click("Add a child")
  second.type("Name", "Zoe")
  make_edit(first, each_of([:name("Bo", "Bob"), :note("Bo", "C6"), :favorite("Bo")]))
  for tab in [second, open_tab("/")] {
    expect names(tab) == "Ada Cleo Dev Esme Finn Gia Zoe"
    expect tab.is_visible("Zoe, E4") and tab.count(css(".child .crown")) == 0
  }

  first.reload()
  expect ring_of(first) == ring_of(second)
}

// Ada has the crown, Dev has the last seat of those who were saved, and Esme has just joined.
test "no edit for a child who has left touches anyone else" {
  set_time_limit(5m)
  leaver = each("Ada", "Dev", "Esme")
  tab = open_small_ring()
  if leaver == "Esme" { tab.click("Add a child") }
  leave_behind(tab, each(false, true), other => {
    make_edit(other, :remove_child(leaver))
    if each(false, true) { other.click("Add a child") }
    other.click("Favorite Cleo")
  })

  watcher = open_tab("/")
  before = ring_of(watcher)
  make_edit(tab, each_of(edits_of_child(leaver, "B5")))
  expect ring_of(watcher) == before
}
