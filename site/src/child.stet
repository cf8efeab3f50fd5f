// Who a child is, and the names and notes that children are given.
import json { Json }
import unicode
import ./count { Seat, most_children }
import ./notes { Note, Tuning }

pub const longest_name = 12

// There's one look for each of these names.
const stock_names: List<Text> = [
  "Ada", "Bo", "Cleo", "Dev", "Esme", "Finn", "Gia", "Hugo", "Isla", "Jun", "Kofi", "Luz",
]

pub type Look = Int where 0 <= it < most_children
pub data Child is Json { name: Text, note: Note, look: Look, serial: Int? = none }

// This says who a child is, since seats shift and a look is used again. The children of the first
// ring have no serial, and nor do those who were saved before there were any.
pub fn Child.id(self) -> Int { @serial else Int(@look) }

// A name is kept as it was typed, so it may be blank or too long to draw.
pub fn Child.label(self) -> Text {
  typed = unicode.trim(unicode.first_graphemes(unicode.trim(@name), longest_name))
  if typed.is_empty() { stock_names[@look] } else { typed }
}

pub fn stock_child(look: Look, note: Note) -> Child {
  Child { name: stock_names[look], note, look }
}

// A new child gets a look that nobody has, and a note that nobody has if there's one left.
pub fn newcomer(children: [Child], serial: Int) -> Child {
  looks = List.filled_by(most_children, look => Look(look))
  look = looks.first_where(look => children.all(child => child.look != look))
    else panic("there are as many looks as seats")
  tune = Tuning.playground.notes
  note = tune.first_where(note => children.all(child => child.note != note)) else tune[look]
  Child { ..stock_child(look, note), serial }
}

pub fn seat_in(children: [Child], id: Int) -> Seat? {
  children.find_where(child => child.id() == id).map(seat => Seat(seat))
}

pub fn are_distinct(children: [Child]) -> Bool {
  claim result == every later in 0..children.size {
    every earlier in 0..later { children[earlier].id() != children[later].id() }
  }

  for seat, child in children {
    if children[..seat].any(other => other.id() == child.id()) { return false }
  }

  true
}

pub fn numbered(children: [Child]) -> List<Child> {
  List.filled_by(children.size, seat => Child { ..children[seat], serial: Int(seat) })
}

pub fn are_tuned_to(children: [Child], tuning: Tuning) -> Bool {
  children.size <= most_children
    and children.map(child => child.note) == tuning.notes[..children.size]
}

// The notes are listed by their children's ids, and a child who isn't listed is left as they are.
pub fn with_notes(children: [Child], picked: Map<Int, Note>) -> List<Child> {
  children.map(child => Child { ..child, note: picked.get(child.id()) else child.note })
}
