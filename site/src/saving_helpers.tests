// What the tests of saving, of two tabs and of links share: their rings, and how they read and
// edit one.
import test_tabs { BrowserTab, css }
import ./helpers {
  crowned, link_to, lyrics, name_list, note_list, open_saved, stock_ring, use_rhyme,
}

// Three taps finish this count. Ada is the favorite.
pub fn open_small_ring(browser: Str = "tab") -> BrowserTab {
  open_saved(stock_ring(4, "la", favorite: 0), browser: browser)
}

// The player's own ring has the rhyme "la".
pub fn open_friends_ring() -> BrowserTab {
  tab = open_small_ring()
  tab.visit(link_to(stock_ring(5, "theirs")))
  tab
}

// These three have the looks of Ada, Bo and Cleo.
pub const pips_ring = `/?ring={"rhyme":"one two","children":[{"name":"Pip","note":61,"look":0},`
  + `{"name":"Quin","note":63,"look":1},{"name":"Rae","note":66,"look":2}],"favorite":2}`

pub data Ring { rhyme: Text, names: List<Text>, notes: List<Text>, crowned: Text }

pub fn ring_of(tab: BrowserTab) -> Ring {
  Ring { rhyme: lyrics(tab), names: name_list(tab), notes: note_list(tab), crowned: crowned(tab) }
}

pub type Edit =
  | rhyme(source: Text)
  | name(child: Text, name: Text)
  | note(child: Text, note: Text)
  | tuning(label: Text)
  | my_notes
  | favorite(child: Text)
  | add_child(name: Text, note: Text)
  | remove_child(child: Text)

pub fn make_edit(tab: BrowserTab, change: Edit) {
  if change is :name(child, _) | :note(child, _) | :favorite(child) | :remove_child(child) {
    tab.press_in(css(".child", showing: child), "enter")
  }

  match change {
    :rhyme(source) => use_rhyme(tab, source)
    :name(_, name) => tab.type("Name", name)
    :note(_, note) => tab.click(note)
    :tuning(label) => tab.click(label)
    :my_notes => tab.click("My notes")
    :favorite(child) => tab.click("Favorite {child}")
    :add_child(name, note) => {
      tab.click("Add a child")
      tab.type("Name", name)
      tab.click(note)
    }
    :remove_child(_) => tab.click("Remove")
  }
}

// These two have the same kinds of edit in the same order, and no edit that's in both.
pub const bos_edits = edits_for("Bo", "B4")
pub const devs_edits = edits_for("Dev", "B5")

fn edits_for(child: Str, note: Str) -> List<Edit> {
  edits_of_child(child, note) + [Edit.rhyme("sing {child}"), Edit.add_child("Pal {note}", note)]
}

pub fn edits_of_child(child: Str, note: Str) -> List<Edit> {
  [:name(child, "{child} 2"), :note(child, note), :favorite(child), :remove_child(child)]
}

pub fn each_of(edits: [Edit]) -> Edit { edits[each(0..edits.size)] }
