import test_tabs { BrowserTab }
import ./choir { Choir, Voice }
import ./notes

pub data SilentChoir {}

pub SilentChoir is Choir {
  fn sing(self, _voice: Voice, _syllable: Str, _length: Duration) {}
  fn cut_short(self) {}
  fn hold(self, _voices: [Voice]) {}
}

pub fn melody() -> Text {
  Choir.sing.calls.map(call => notes.name(call.args.voice.note)).join(" ")
}

pub fn chord() -> Text {
  call = Choir.hold.calls.last() else return ""
  call.args.voices.map(voice => notes.name(voice.note)).join(" ")
}

pub fn forward(tab: BrowserTab, times: Int) {
  for _ in 0..times { tab.press("f") }
}

pub fn use_rhyme(tab: BrowserTab, source: Str) {
  tab.click("Change rhyme")
  tab.type("Your rhyme", source)
  tab.click("Use this rhyme")
}
