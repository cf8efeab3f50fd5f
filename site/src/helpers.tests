// What the page's tests share: hearing the page, opening a ring, reading it and using its controls.
import json
import test_tabs { BrowserTab, css, open_blank_tab }
import ./choir { Choir, Voice }
import ./count { Seat }
import ./game { Game, Setup }
import ./notes

pub data SilentChoir {}

pub SilentChoir is Choir {
  fn sing(self, _voice: Voice, _syllable: Str, _length: Duration) {}
  fn cut_short(self) {}
  fn hold(self, _voices: [Voice]) {}
}

pub fn melody() -> Text {
  Choir.sing.calls.map(call => notes.name(call.args.voice.note)).join(" ")
}

pub fn chord() -> Text {
  call = Choir.hold.calls.last() else return ""
  call.args.voices.map(voice => notes.name(voice.note)).join(" ")
}

// The first ring, cut short or filled up to `size` children.
pub fn stock_ring(size: Int, rhyme: Str, favorite: Seat? = none) -> Setup {
  var game = Game.first()
  for serial in 100..105 { game.add_child(serial) }
  Setup { rhyme, children: game.children[..size], favorite }
}

pub fn link_to(setup: Setup) -> Text { "/?ring={json.encode(setup)}" }

pub fn open_saved(setup: Setup, browser: Str = "tab") -> BrowserTab {
  open_saved_text(json.encode(setup), browser: browser)
}

pub fn open_saved_text(text: Str?, browser: Str = "tab") -> BrowserTab {
  tab = open_blank_tab(browser: browser)
  tab.store(:local, "setup", text)
  tab.visit("/")
  tab
}

pub fn saved_text(tab: BrowserTab) -> Text? { tab.stored(:local, "setup") }

fn joined(tab: BrowserTab, selector: Str) -> Text { tab.texts(css(selector)).join(" ") }

// These read the picture, and give its children in the order of their seats.
pub fn name_list(tab: BrowserTab) -> List<Text> { tab.texts(css(".child .name")) }
pub fn note_list(tab: BrowserTab) -> List<Text> { tab.texts(css(".child .note")) }
pub fn names(tab: BrowserTab) -> Text { name_list(tab).join(" ") }
pub fn shirts(tab: BrowserTab) -> Text { note_list(tab).join(" ") }
pub fn singer(tab: BrowserTab) -> Text { joined(tab, ".child:has(.singing) .name") }
pub fn next_up(tab: BrowserTab) -> Text { joined(tab, ".next .name") }
pub fn sitting(tab: BrowserTab) -> Text { joined(tab, ".out .name") }
pub fn crowned(tab: BrowserTab) -> Text { joined(tab, ".child:has(.crown) .name") }
pub fn flagged(tab: BrowserTab) -> Text { joined(tab, ".child:has(.flag) .name") }

pub fn news(tab: BrowserTab) -> Text { joined(tab, ".news") }
pub fn progress(tab: BrowserTab) -> Text { joined(tab, ".progress") }
pub fn lyrics(tab: BrowserTab) -> Text { joined(tab, ".word") }
pub fn tune(tab: BrowserTab) -> Text { joined(tab, ".bead") }
pub fn tricks(tab: BrowserTab) -> List<Text> { tab.texts(css(".tricks li")) }
pub fn due_keys(tab: BrowserTab) -> List<Text> { tab.texts(css(".key:has(.now) strong")) }

// These are for Reverse, Forward and Skip.
pub fn landings(tab: BrowserTab) -> List<Text> { tab.texts(css(".landing")) }

// The children who have gone out, in order.
pub fn outs(tab: BrowserTab) -> Text {
  tab.texts(css(".song li p")).filter_map(line => line.strip_suffix(" is out")).join(" ")
}

// Each syllable of the rhyme that's marked, followed by its mark.
pub fn marks(tab: BrowserTab) -> Text { joined(tab, ".syllable:has(.mark) :is(.word, .mark)") }

pub fn forward(tab: BrowserTab, times: Int) {
  for _ in 0..times { tab.press("f") }
}

pub fn scroll(tab: BrowserTab, pixels: F64) { tab.scroll_by(css("html"), 0.0, pixels) }

pub fn use_rhyme(tab: BrowserTab, source: Str) {
  tab.click("Change rhyme")
  tab.type("Your rhyme", source)
  tab.click("Use this rhyme")
}

pub fn use_classic(tab: BrowserTab, title: Str) {
  tab.click("Change rhyme")
  tab.click(title)
  tab.click("Use this rhyme")
}

// Returns what My own puts in the field of a dialog that has just been opened, if it's offered.
pub fn own_rhyme(tab: BrowserTab) -> Text? {
  tab.click("Change rhyme")
  is_offered = tab.is_visible("My own")
  if is_offered { tab.click("My own") }
  draft = tab.value("Your rhyme")
  tab.click("Cancel")
  if is_offered { draft } else { none }
}

pub fn copy_link(tab: BrowserTab) -> Text {
  tab.click("Copy link")
  link = tab.copied() else panic("nothing was copied")
  (_, some(query)) = link.cut('?') else panic("the link has no ring")
  "/?{query}"
}
