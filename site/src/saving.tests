import test_tabs { css, open_tab }
import ./choir { Choir }
import ./helpers {
  SilentChoir, crowned, forward, lyrics, open_saved_text, own_rhyme, shirts, use_rhyme,
}
import ./saving_helpers { Ring, make_edit, open_small_ring, pips_ring, ring_of }

with test_tabs

// This has the real synth, since the chord is released as the page unloads, and a page that's
// unloading can't reach a fake.
test "a reload keeps the rhyme, the ring and the favorite, and starts a new count" {
  set_time_limit(2m)
  tab = open_tab("/")
  use_rhyme(tab, "one two")
  tab.type("Name", "Zoë")
  tab.click("B4")
  tab.click("Favorite Dev")
  forward(tab, 2)
  tab.reload()
  expect lyrics(tab) == "one two" and tab.is_visible("Zoë, B4")
  expect crowned(tab) == "Dev"
  expect tab.count(css(".child.out")) == 0
}

test "what's kept for My own and My notes is read as browsers have saved it" {
  tab = open_saved_text(
    `{"rhyme":"one two","children":[{"name":"Pip","note":61,"look":5,"serial":77},`
      + `{"name":"Quin","note":83,"look":0}],"kept":{"rhyme":"my old one","notes":[[77,62]]}}`
  )
  tab.click("My notes")
  expect own_rhyme(tab) == "my old one" and shirts(tab) == "D4 B5"
}

test "a ring or a link from before children had serials opens as it was"
    with Choir = SilentChoir {} {
  ring = `{"rhyme":"one two","children":[{"name":"Pip","note":61,"look":5},`
    + `{"name":"Quin","note":83,"look":0}],"favorite":1}`
  tab = if each(false, true) { open_tab("/?ring={ring}") } else { open_saved_text(ring) }
  expect ring_of(tab)
    == Ring { rhyme: "one two", names: ["Pip", "Quin"], notes: ["C♯4", "B5"], crowned: "Quin" }
}

test "a saved ring that breaks the rules gives way to the first one" {
  child = `{"name":"A","note":60,"look":0}`
  tab = open_saved_text(
    each(
      "nonsense",
      "\{\"rhyme\":\"la\",\"children\":[{child}]}",
      "\{\"rhyme\":\"-\",\"children\":[{child},{child}]}",
      "\{\"rhyme\":\"la\",\"children\":[{child},{child.replace("60", "5")}]}",
    )
  )
  expect tab.count(css(".child")) == 7
}

test "edits stay on the page while storage is full, and are saved once there's room"
    with Choir = SilentChoir {} {
  tab = open_small_ring()
  tab.set_storage_full(true)
  make_edit(tab, :rhyme("sing Bo"))
  make_edit(tab, :name("Bo", "Bo 2"))
  expect lyrics(tab) == "sing Bo" and tab.is_visible("Bo 2, E4")
  tab.set_storage_full(false)
  make_edit(tab, :favorite("Dev"))
  expect lyrics(tab) == "sing Bo" and ring_of(open_tab("/")) == ring_of(tab)
}

test "taking back the first tap keeps edits that aren't saved" with Choir = SilentChoir {} {
  tab = open_tab(each("/", pips_ring))
  tab.set_storage_full(true)
  forward(tab, 1)
  tab.type("Name", "Zoë")
  tab.click("B4")
  tab.click("Favorite Zoë")
  tab.click("Take back")
  expect tab.is_visible("Zoë, B4") and crowned(tab) == "Zoë"
}
