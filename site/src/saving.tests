import random
import test_tabs { BrowserTab, css, open_tab, wait }
import ./choir { Choir }
import ./helpers {
  SilentChoir, copy_link, crowned, forward, lyrics, name_list, names, news, next_up, note_list,
  open_saved_text, own_rhyme, progress, saved_text, shirts, sitting, use_classic, use_rhyme,
}
import ./saving_helpers {
  Edit, Ring, bos_edits, devs_edits, each_of, edits_of_child, make_edit, open_friends_ring,
  open_small_ring, pips_ring, ring_of,
}

with test_tabs

// This has the real synth, since the chord is released as the page unloads, and a page that's
// unloading can't reach a fake.
test "a reload keeps the rhyme, the ring and the favorite, and starts a new count" {
  set_time_limit(2m)
  tab = open_tab("/")
  use_rhyme(tab, "one two")
  tab.type("Name", "Zoë")
  tab.click("B4")
  tab.click("Favorite Dev")
  forward(tab, 2)
  tab.reload()
  expect lyrics(tab) == "one two" and tab.is_visible("Zoë, B4")
  expect crowned(tab) == "Dev"
  expect tab.count(css(".child.out")) == 0
}

test "a friend's link plays their ring, and leaves mine alone" {
  theirs = open_tab("/", browser: "friend")
  use_rhyme(theirs, "fish & chips #1")
  link = copy_link(theirs)

  mine = open_tab("/")
  use_rhyme(mine, "my own")
  mine.visit(link)
  expect lyrics(mine) == "fish & chips #1"
  mine.type("Name", "Pip")
  mine.reload()
  expect mine.is_visible("Pip, C4")
  mine.click("Back to my own ring")
  expect lyrics(mine) == "my own" and mine.is_visible("Ada, C4")
  mine.reload()
  expect lyrics(mine) == "my own"
}

test "a damaged link says so" {
  tab = open_tab("/?ring=%7Boops")
  expect tab.is_visible("That link is damaged, so here's your own ring.")
  expect tab.count(css(".child")) == 7
}

test "a saved ring that breaks the rules gives way to the first one" {
  child = `{"name":"A","note":60,"look":0}`
  tab = open_saved_text(
    each(
      "nonsense",
      "\{\"rhyme\":\"la\",\"children\":[{child}]}",
      "\{\"rhyme\":\"-\",\"children\":[{child},{child}]}",
      "\{\"rhyme\":\"la\",\"children\":[{child},{child.replace("60", "5")}]}",
    )
  )
  expect tab.count(css(".child")) == 7
}

test "another tab's changes are followed, but not during a count" with Choir = SilentChoir {} {
  first = open_tab("/")
  second = open_tab("/")
  use_rhyme(first, "one two")
  expect lyrics(second) == "one two"
  forward(second, 1)
  use_rhyme(first, "three four")
  expect lyrics(second) == "one two" and lyrics(first) == "three four"
}

test "two tabs that change different things keep both" with Choir = SilentChoir {} {
  first = open_tab("/")
  second = open_tab("/")
  forward(second, 1)
  use_rhyme(first, "three four")
  second.click("Favorite Dev")
  first.reload()
  expect lyrics(first) == "three four"
  expect crowned(first) == "Dev"
}

test "a name, a note or a favorite from another tab leaves the hand where it was put"
    with Choir = SilentChoir {} {
  first = open_tab("/")
  second = open_tab("/")
  second.click("Esme, C5")
  second.click("Count from here")
  first.type("Name", "Zoë")
  first.click("B4")
  first.click("Favorite Dev")
  expect second.is_visible("Zoë, B4") and crowned(second) == "Dev"
  expect next_up(second) == "Esme"

  // These start a new count, as they do in the tab that they're made in.
  if each(true, false) { use_rhyme(first, "one two") } else { first.click("Add a child") }
  expect next_up(second) == "Zoë"
}

test "a link's favorite is dropped if they aren't in its ring" with Choir = SilentChoir {} {
  child = `{"name":"A","note":60,"look":0}`
  favorite = each(1, 2)
  tab = open_tab(
    "/?ring=\{\"rhyme\":\"la\",\"children\":[{child},{child}],\"favorite\":{favorite}}"
  )
  expect tab.count(css(".child")) == 2
  expect tab.count(css(".child .crown")) == if favorite == 1 { 1 } else { 0 }
}

test "another tab's changes never touch a count that has begun" with Choir = SilentChoir {} {
  first = open_tab("/")
  use_rhyme(first, "one two")
  second = open_tab("/")
  verses = each(1, 6)
  forward(second, verses * 2)
  first.click("Remove")
  use_rhyme(first, "three")
  expect second.count(css(".child")) == 7 and second.count(css(".child.out")) == verses
}

test "another tab's changes leave a friend's ring alone" with Choir = SilentChoir {} {
  child = `{"name":"A","note":60,"look":0}`
  shared = open_tab("/?ring=\{\"rhyme\":\"la\",\"children\":[{child},{child}]}")
  use_rhyme(open_tab("/"), "my own")
  expect lyrics(shared) == "la"
  shared.click("Back to my own ring")
  expect lyrics(shared) == "my own"
}

test "Start over takes up a rhyme that came from another tab during the count"
    with Choir = SilentChoir {} {
  first = open_tab("/")
  second = open_tab("/")
  forward(second, 1)
  use_rhyme(first, "one two")
  second.click("Start over")
  expect lyrics(second) == "one two"
}

test "taking back the first tap takes up another tab's changes, and keeps this one's"
    with Choir = SilentChoir {} {
  first = open_tab("/")
  second = open_tab("/")
  forward(second, 2)
  use_rhyme(first, "one two")
  second.type("Name", "Zoë")
  second.click("B4")
  second.click("Favorite Dev")
  second.click("Take back")
  expect lyrics(second).starts_with("Ap-")
  second.click("Take back")
  expect lyrics(second) == "one two" and second.is_visible("Zoë, B4")
  expect crowned(second) == "Dev"
}

test "taking back the first tap keeps edits that aren't saved" with Choir = SilentChoir {} {
  tab = open_tab(each("/", pips_ring))
  tab.set_storage_full(true)
  forward(tab, 1)
  tab.type("Name", "Zoë")
  tab.click("B4")
  tab.click("Favorite Zoë")
  tab.click("Take back")
  expect tab.is_visible("Zoë, B4") and crowned(tab) == "Zoë"
}

test "a tab shows what's saved whenever its count is waiting for a first tap"
    with Choir = SilentChoir {} {
  set_time_limit(3m)
  first = open_small_ring()
  second = open_tab("/")
  forward(second, 3)
  make_edit(first, each_of(bos_edits))
  match each("start over", "rhyme", "add", "remove") {
    "start over" => second.click("Start over")
    "rhyme" => make_edit(second, :rhyme("sing Dev"))
    "add" => make_edit(second, :add_child("Pal B5", "B5"))
    else => make_edit(second, :remove_child("Dev"))
  }

  expect second.count(css(".child.out")) == 0
  expect ring_of(second) == ring_of(open_tab("/"))
}

test "edits stay on the page while storage is full, and are saved once there's room"
    with Choir = SilentChoir {} {
  tab = open_small_ring()
  tab.set_storage_full(true)
  make_edit(tab, :rhyme("sing Bo"))
  make_edit(tab, :name("Bo", "Bo 2"))
  expect lyrics(tab) == "sing Bo" and tab.is_visible("Bo 2, E4")
  tab.set_storage_full(false)
  make_edit(tab, :favorite("Dev"))
  expect lyrics(tab) == "sing Bo" and ring_of(open_tab("/")) == ring_of(tab)
}

test "picking a favorite during a count keeps a name that was typed in another tab"
    with Choir = SilentChoir {} {
  first = open_tab("/")
  second = open_tab("/")
  forward(second, 1)
  first.type("Name", "Zoë")
  second.click("Favorite Dev")
  expect names(first) == "Zoë Bo Cleo Dev Esme Finn Gia"
  expect crowned(first) == "Dev"
}

// Each tab seats its own newcomer last, so two newcomers may stand in either order.
fn sorted_by_name(ring: Ring) -> Ring {
  children = List.filled_by(ring.names.size, seat => (ring.names[seat], ring.notes[seat])).sorted()
  Ring { ..ring, names: children.map(child => child.0), notes: children.map(child => child.1) }
}

test "an edit in each of two tabs comes to the same as both in one" with Choir = SilentChoir {} {
  set_time_limit(3m)
  (earlier, later) = (each_of(bos_edits), each_of(devs_edits))
  first = open_small_ring()
  second = open_tab("/")
  forward(second, 3)
  make_edit(first, earlier)
  make_edit(second, later)

  alone = open_small_ring(browser: "another")
  make_edit(alone, earlier)
  make_edit(alone, later)
  expect sorted_by_name(ring_of(first)) == sorted_by_name(ring_of(alone))
}

// A tab that's frozen in the background isn't told what the others save.
test "an edit keeps what another tab saved unheard" with Choir = SilentChoir {} {
  set_time_limit(2m)
  change = each_of(devs_edits)
  alone = open_small_ring(browser: "another")
  make_edit(alone, :rhyme("sing Bo"))
  make_edit(alone, :name("Bo", "Bo 2"))
  tab = open_small_ring()
  tab.store(:local, "setup", saved_text(alone), is_heard: false)
  make_edit(tab, change)
  make_edit(alone, change)
  expect ring_of(open_tab("/")) == ring_of(alone) and ring_of(tab) == ring_of(alone)
}

test "Back returns to a rhyme that was typed on a friend's ring" with Choir = SilentChoir {} {
  tab = open_friends_ring()
  use_rhyme(tab, "my long work")
  tab.click("Back to my own ring")
  tab.back()
  expect lyrics(tab) == "my long work"
}

test "Back and Forward go between a friend's ring and my own, and each keeps its edits"
    with Choir = SilentChoir {} {
  set_time_limit(2m)
  kind = each(0..bos_edits.size)
  tab = open_friends_ring()
  make_edit(tab, bos_edits[kind])
  theirs = ring_of(tab)
  tab.click("Back to my own ring")
  make_edit(tab, devs_edits[kind])
  mine = ring_of(tab)
  tab.back()
  expect ring_of(tab) == theirs and tab.is_visible("Back to my own ring")
  make_edit(tab, :name("Cleo", "Cleo 2"))
  tab.forward()
  expect ring_of(tab) == mine and not tab.is_visible("Back to my own ring")
  expect ring_of(open_tab("/")) == mine
}

test "a name that's half typed isn't finished in the other ring" {
  tab = open_friends_ring()
  tab.click("Back to my own ring")
  tab.back()
  tab.type("Name", "Zo")
  tab.forward()
  tab.press("e")
  expect tab.value("Name") == "Ada"
}

test "no words pass between a link and what I've saved, whenever I go from one to the other" {
  set_time_limit(3m)
  tab = open_friends_ring()
  tab.set_allowed(:dialogs, true)
  tab.click("Back to my own ring")
  use_rhyme(tab, "mine")
  var rng = random.new(each(0..6)), is_mine = true
  for _ in 0..40 {
    mark = if is_mine { "mine" } else { "theirs" }

    // The rhyme's dialog is used a click at a time, so that the ring can change while it's open.
    if rng.below(3) == 0 {
      if is_mine { tab.back() } else { tab.forward() }
      is_mine = not is_mine
    } else if tab.count(css("dialog")) > 0 {
      match rng.below(4) {
        0 => tab.type("Your rhyme", "{mark} {rng.below(9)}")
        1 if tab.is_visible("My own") and rng.below(2) == 0 => tab.click("My own")
        1 => tab.click("Ip dip")
        else => tab.click("Use this rhyme")
      }
    } else if rng.below(4) == 0 {
      tab.type("Name", "{mark} {rng.below(9)}")
    } else {
      tab.click("Change rhyme")
    }

    stored = saved_text(tab) else panic("my rhyme was saved")
    expect stored.contains("mine") and not stored.contains("theirs")
    expect tab.address().contains("ring=") != is_mine and not tab.address().contains("mine")
  }
}

test "a name, a note or a crown for a child who has left doesn't go to a newcomer"
    with Choir = SilentChoir {} {
  first = open_tab("/")
  second = open_tab("/")
  forward(first, 1)
  make_edit(second, :remove_child("Bo"))
  second.click("Add a child")
  second.type("Name", "Zoe")
  make_edit(first, each_of([:name("Bo", "Bob"), :note("Bo", "C6"), :favorite("Bo")]))
  for tab in [second, open_tab("/")] {
    expect names(tab) == "Ada Cleo Dev Esme Finn Gia Zoe"
    expect tab.is_visible("Zoe, E4") and tab.count(css(".child .crown")) == 0
  }

  first.reload()
  expect ring_of(first) == ring_of(second)
}

// Saves a change from elsewhere, while this tab goes on showing the old ring. Either its count has
// begun, or it's frozen and doesn't hear the save.
fn leave_behind(tab: BrowserTab, is_frozen: Bool, change: fn(BrowserTab)) {
  if not is_frozen {
    tab.focus("Sound")  // In a name's field, the keys would only type.
    forward(tab, 4)
  }

  other = open_saved_text(saved_text(tab), browser: "another")
  change(other)
  tab.store(:local, "setup", saved_text(other), is_heard: not is_frozen)
}

// Ada has the crown, Dev has the last seat of those who were saved, and Esme has just joined.
test "no edit for a child who has left touches anyone else" with Choir = SilentChoir {} {
  set_time_limit(5m)
  leaver = each("Ada", "Dev", "Esme")
  tab = open_small_ring()
  if leaver == "Esme" { tab.click("Add a child") }
  leave_behind(tab, each(false, true), other => {
    make_edit(other, :remove_child(leaver))
    if each(false, true) { other.click("Add a child") }
    other.click("Favorite Cleo")
  })

  watcher = open_tab("/")
  before = ring_of(watcher)
  make_edit(tab, each_of(edits_of_child(leaver, "B5")))
  expect ring_of(watcher) == before
}

test "the ring's editor stays with its child when another tab shifts the seats"
    with Choir = SilentChoir {} {
  first = open_small_ring()
  first.click("Cleo, G4")
  make_edit(open_tab("/"), :remove_child(each("Ada", "Bo", "Dev")))
  first.click("B5")
  expect first.value("Name") == "Cleo" and first.is_visible("Cleo, B5")
}

test "a ring or a link from before children had serials opens as it was"
    with Choir = SilentChoir {} {
  ring = `{"rhyme":"one two","children":[{"name":"Pip","note":61,"look":5},`
    + `{"name":"Quin","note":83,"look":0}],"favorite":1}`
  tab = if each(false, true) { open_tab("/?ring={ring}") } else { open_saved_text(ring) }
  expect ring_of(tab)
    == Ring { rhyme: "one two", names: ["Pip", "Quin"], notes: ["C♯4", "B5"], crowned: "Quin" }
}

fn make_my_own(tab: BrowserTab) {
  tab.click("Make this my own")
  tab.click("Yes, replace it")
}

fn expect_three_taps_of_pips_ring(tab: BrowserTab) {
  expect sitting(tab) == "Quin"
  expect progress(tab) == "Verse 2 of 2 · 1 of 2 sung"
  expect next_up(tab) == "Pip"
}

test "on yes, a ring from a link becomes my own and its count goes on" with Choir = SilentChoir {} {
  tab = open_tab(pips_ring)
  forward(tab, 3)
  make_my_own(tab)
  expect_three_taps_of_pips_ring(tab)
  expect tab.address() == "/" and not tab.is_visible("Make this my own")
  expect ring_of(open_tab("/")) == Ring {
    rhyme: "one two",
    names: ["Pip", "Quin", "Rae"],
    notes: ["C♯4", "D♯4", "F♯4"],
    crowned: "Rae",
  }
}

test "a tap from before Make this my own can be taken back" with Choir = SilentChoir {} {
  tab = open_tab(pips_ring)
  forward(tab, 3)
  make_my_own(tab)
  tab.click("Take back")
  expect next_up(tab) == "Rae" and tab.is_disabled("Take back")
  forward(tab, 1)
  expect_three_taps_of_pips_ring(tab)
}

test "on no, nothing changes" with Choir = SilentChoir {} {
  tab = open_tab(pips_ring)
  forward(tab, 3)
  address = tab.address()
  tab.click("Make this my own")
  expect tab.has_text(css("dialog"), "Your own ring will be replaced")
  tab.press("f")
  if each(false, true) { tab.click("No") } else { tab.press("escape") }
  expect_three_taps_of_pips_ring(tab)
  expect tab.address() == address and saved_text(tab) is none
  expect open_tab("/").count(css(".child")) == 7
}

test "an edit to a ring from a link is saved only on yes, and so is each one after that"
    with Choir = SilentChoir {} {
  set_time_limit(2m)
  kind = each(0..bos_edits.size)
  tab = open_friends_ring()
  stored = saved_text(tab)
  make_edit(tab, bos_edits[kind])
  expect saved_text(tab) == stored
  edited = ring_of(tab)
  watcher = open_tab("/")
  make_my_own(tab)
  expect ring_of(tab) == edited and ring_of(watcher) == edited
  make_edit(tab, devs_edits[kind])
  expect ring_of(tab) != edited and ring_of(watcher) == ring_of(tab)
}

test "no edit for a child of the ring that was replaced lands on the new one"
    with Choir = SilentChoir {} {
  counting = open_small_ring()
  forward(counting, 3)
  tab = open_tab(pips_ring)
  before = ring_of(tab)
  make_my_own(tab)
  make_edit(counting, each_of(edits_of_child("Bo", "B5")))
  expect ring_of(tab) == before
}

test "the rhyme and the notes of a ring that I've made my own are kept"
    with Choir = SilentChoir {} {
  use_rhyme(open_tab("/"), "my old one")
  tab = open_tab(pips_ring)
  make_my_own(tab)
  use_classic(tab, "Ip dip")
  tab.click("Lullaby")
  tab.click("My notes")
  expect own_rhyme(tab) == "one two" and shirts(tab) == "C♯4 D♯4 F♯4"
}

test "a link's classic and tuning don't lose my rhyme, or the notes of children who stay"
    with Choir = SilentChoir {} {
  tab = open_small_ring()
  tab.click("B5")
  is_mine = each(false, true)
  tab.visit(if is_mine { copy_link(tab) } else { pips_ring })
  use_classic(tab, "Ip dip")
  tab.click("Lullaby")
  make_my_own(tab)
  expect own_rhyme(tab) == "la" and tab.is_visible("My notes") == is_mine
}

test "a ring that can't be saved stays in the address" with Choir = SilentChoir {} {
  tab = open_tab(pips_ring)
  tab.set_storage_full(true)
  make_my_own(tab)
  expect tab.address().contains("Quin")
  tab.set_storage_full(false)
  make_my_own(tab)
  expect tab.address() == "/" and ring_of(open_tab("/")) == ring_of(tab)
}

test "Sing it for me goes on through Make this my own" with Choir = SilentChoir {} {
  tab = open_tab(pips_ring)
  tab.click("Sing it for me")
  make_my_own(tab)
  wait(2s)
  expect news(tab) == "Rae is left singing!"
}

test "the later tuning wins whole, and another tab's name stays" with Choir = SilentChoir {} {
  first = open_tab("/")
  forward(first, 1)
  second = open_tab("/")
  second.click("Lullaby")
  second.click("Bo, A4")
  second.type("Name", "Ben")
  first.click("Do re mi")
  first.click("Take back")
  for tab in [first, second, open_tab("/")] {
    expect shirts(tab) == "C4 D4 E4 F4 G4 A4 B4" and names(tab) == "Ada Ben Cleo Dev Esme Finn Gia"
  }
}

test "a rhyme that's used again wins, and the count goes on" with Choir = SilentChoir {} {
  first = open_tab("/")
  forward(first, 1)
  second = open_tab("/")
  use_rhyme(second, "tab two rhyme")
  use_classic(first, "Apples, peaches")
  expect progress(first) == "Verse 1 of 6 · 1 of 14 sung"
  first.click("Start over")
  for tab in [first, second] {
    expect lyrics(tab).starts_with("Ap- ples,") and own_rhyme(tab) == "tab two rhyme"
  }
}

// There's little to choose from, so a tab often chooses what it already shows. A third tab only
// watches what's saved.
test "of two tabs' choices the later is saved whole, and all else stays"
    with Choir = SilentChoir {} {
  set_time_limit(5m)
  watcher = open_small_ring()
  use_rhyme(watcher, "one two")
  tabs = [open_tab("/"), open_tab("/")]
  var rng = random.new(each(0..4)), expected = ring_of(watcher), crowned_seat: Int? = 0
  for _ in 0..40 {
    (tab, seat, is_first) = (tabs[rng.below(2)], rng.below(2), rng.below(2) == 0)
    for counting in tabs {
      if counting.is_enabled("Add a child") { counting.press_in("Sound", "f") }
    }

    child = name_list(tab)[seat]
    match rng.below(7) {
      0 => {
        expected.rhyme = if is_first { "one two" } else { "three four" }
        make_edit(tab, :rhyme(expected.rhyme))
      }
      1 => {
        expected.names[seat] = if is_first { "{seat}" } else { "{seat + 2}" }
        make_edit(tab, :name(child, expected.names[seat]))
      }
      2 => {
        expected.notes[seat] = if is_first { "C4" } else { "D4" }
        make_edit(tab, :note(child, expected.notes[seat]))
      }
      3 => {
        make_edit(tab, :tuning(if is_first { "Do re mi" } else { "Lullaby" }))
        expected.notes = note_list(tab)
      }
      4 => if tab.is_visible("My notes") {
        make_edit(tab, :my_notes)
        expected.notes = note_list(tab)
      }
      5 => {
        make_edit(tab, :favorite(child))
        crowned_seat = if crowned(tab).is_empty() { none } else { seat }
      }
      else => tab.click("Start over")
    }

    expected.crowned = if crowned_seat is some(at) { expected.names[at] } else { "" }
    expect ring_of(watcher) == expected
  }
}

test "a choice wins again, though its tab still shows it" with Choir = SilentChoir {} {
  set_time_limit(2m)
  (mine, theirs) = each<(Edit, Edit)>(
    (:rhyme("one two"), :rhyme("three four")),
    (:name("Z", "Z"), :name("Z", "P")),
    (:note("Z", "B4"), :note("Z", "B5")),
    (:tuning("Do re mi"), :tuning("Lullaby")),
  )
  tab = open_small_ring()

  // A name is typed a key at a time, so only one of a single letter is typed again with no change.
  make_edit(tab, :name("Ada", "Z"))
  make_edit(tab, mine)
  chosen = ring_of(tab)
  leave_behind(tab, each(false, true), other => make_edit(other, theirs))
  expect ring_of(open_tab("/")) != chosen
  make_edit(tab, mine)
  expect ring_of(open_tab("/")) == chosen
}

test "a later tuning gives each child the note that its tab showed, and a newcomer keeps theirs"
    with Choir = SilentChoir {} {
  set_time_limit(2m)
  tab = open_small_ring()
  leave_behind(tab, false, other => {
    other.click("Lullaby")
    make_edit(other, :remove_child("Bo"))
    make_edit(other, :add_child("Pal B5", "B5"))
  })

  tab.click("Do re mi")
  tab.click("Start over")
  expect name_list(tab) == ["Ada", "Cleo", "Dev", "Pal B5"] and shirts(tab) == "C4 E4 F4 B5"
}

test "My notes in a frozen tab gives the newest of them whole" with Choir = SilentChoir {} {
  tab = open_small_ring()
  tab.click("B5")
  tab.click("Lullaby")
  leave_behind(tab, true, other => make_edit(other, :note("Bo", "C6")))
  tab.click("My notes")
  expect shirts(tab) == "D4 C6 F4 C5" and shirts(open_tab("/")) == shirts(tab)
}
