import json
import test_tabs { BrowserTab, css, open_tab }
import ./choir { Choir, Voice }
import ./count { Seat }
import ./game { Game, Setup }
import ./notes

pub data SilentChoir {}

pub SilentChoir is Choir {
  fn sing(self, _voice: Voice, _syllable: Str, _length: Duration) {}
  fn cut_short(self) {}
  fn hold(self, _voices: [Voice]) {}
}

pub fn melody() -> Text {
  Choir.sing.calls.map(call => notes.name(call.args.voice.note)).join(" ")
}

pub fn chord() -> Text {
  call = Choir.hold.calls.last() else return ""
  call.args.voices.map(voice => notes.name(voice.note)).join(" ")
}

pub fn forward(tab: BrowserTab, times: Int) {
  for _ in 0..times { tab.press("f") }
}

pub fn scroll(tab: BrowserTab, pixels: F64) { tab.scroll_by(css("html"), 0.0, pixels) }

// Opens the first ring with `size` children, by a link.
pub fn open_ring(size: Int, rhyme: Str, favorite: Seat? = none) -> BrowserTab {
  var game = Game.first()
  for serial in 100..105 { game.add_child(serial) }
  open_tab("/?ring={json.encode(Setup { rhyme, children: game.children[..size], favorite })}")
}

// The children who have gone out, in order.
pub fn outs(tab: BrowserTab) -> Text {
  tab.texts(css(".song li p")).filter_map(line => line.strip_suffix(" is out")).join(" ")
}

pub fn lyrics(tab: BrowserTab) -> Text { tab.texts(css(".word")).join(" ") }
pub fn shirts(tab: BrowserTab) -> Text { tab.texts(css(".child .note")).join(" ") }
pub fn tune(tab: BrowserTab) -> Text { tab.texts(css(".bead")).join(" ") }
pub fn tricks(tab: BrowserTab) -> List<Text> { tab.texts(css(".tricks li")) }

pub fn due_keys(tab: BrowserTab) -> List<Text> { tab.texts(css(".key:has(.now) strong")) }

// Each syllable of the rhyme that's marked, followed by its mark.
pub fn marks(tab: BrowserTab) -> Text {
  tab.texts(css(".syllable:has(.mark) :is(.word, .mark)")).join(" ")
}

pub fn use_rhyme(tab: BrowserTab, source: Str) {
  tab.click("Change rhyme")
  tab.type("Your rhyme", source)
  tab.click("Use this rhyme")
}

pub fn use_classic(tab: BrowserTab, title: Str) {
  tab.click("Change rhyme")
  tab.click(title)
  tab.click("Use this rhyme")
}

// Returns what My own puts in the field of a dialog that has just been opened, if it's offered.
pub fn own_rhyme(tab: BrowserTab) -> Text? {
  tab.click("Change rhyme")
  is_offered = tab.is_visible("My own")
  if is_offered { tab.click("My own") }
  draft = tab.value("Your rhyme")
  tab.click("Cancel")
  if is_offered { draft } else { none }
}

pub fn copy_link(tab: BrowserTab) -> Text {
  tab.click("Copy link")
  link = tab.copied() else panic("nothing was copied")
  (_, some(query)) = link.cut('?') else panic("the link has no ring")
  "/?{query}"
}
