// Plays the keys and Take back from the keyboard, in any script.
import unicode
import widgets/shortcuts
import ./count { Tap }
import ./play
import ./take_back
import ./words { label }

pub table letter(tap: Tap) -> shortcuts.Keys {
  :forward => "f"
  :skip    => "s"
  :reverse => "r"
}

pub const take_back_letter: shortcuts.Keys = "b"

type Press = tap(Tap) | take_back

live commands = Tap.all.map(tap => shortcuts.Command {
  id: Press.tap(tap),
  label: label(tap),
  keys: letter(tap),
}) + [shortcuts.Command { id: Press.take_back, label: "Take back", keys: take_back_letter }]

var listener = shortcuts.Listener()

// A key that's held down repeats, but it has only been pressed once.
pub fn hear(event: KeyEvent) {
  claim play.tap.calls.size + play.take_back.calls.size <= if event.repeat { 0 } else { 1 }

  if event.repeat { return }
  pressed = @listener.press(in_latin(event), @commands) else return
  match pressed {
    :tap(tap) => play.tap(tap)
    :take_back => take_back.press()
  }
}

// A letter that isn't Latin stands for the one that a US keyboard has in its place.
fn in_latin(event: KeyEvent) -> KeyEvent {
  us_letter = event.code.strip_prefix("Key") else return event
  (letters, _) = unicode.split_prefix_where(event.key, is_non_latin_letter)
  if letters.is_empty() { event } else { KeyEvent { ..event, key: us_letter.lower_ascii() } }
}

// Unicode calls the vowels of scripts such as Hindi's marks, and not letters.
fn is_non_latin_letter(c: Char) -> Bool {
  (unicode.is_letter(c) or unicode.category(c) is :nonspacing_mark | :spacing_mark)
    and unicode.script(c) is not :latin | :inherited
}
