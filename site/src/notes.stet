// The notes that a child can be given, which are the two octaves up from middle C.

pub const lowest = 60
pub const highest = 84

// A note is its MIDI number.
pub type Note = Int where lowest <= it <= highest

const letters: List<Text> = ["C", "C♯", "D", "D♯", "E", "F", "F♯", "G", "G♯", "A", "A♯", "B"]
const steps = [0, 0, 1, 1, 2, 3, 3, 4, 4, 5, 5, 6]

pub fn letter(note: Note) -> Text { letters[note % 12] }
pub fn name(note: Note) -> Text { "{letter(note)}{note / 12 - 1}" }
pub fn is_sharp(note: Note) -> Bool { note % 12 is 1 | 3 | 6 | 8 | 10 }
pub fn frequency(note: Note) -> F64 { 440.0 * (2.0).pow(F64(note - 69) / 12.0) }

// How many white keys a note is above middle C, which is also its place on a staff.
pub fn step(note: Note) -> Int { (note - lowest) / 12 * 7 + steps[note % 12] }

// This runs from 0 for the lowest note to 1 for the highest.
pub fn height(note: Note) -> F64 { F64(note - lowest) / F64(highest - lowest) }

// Each note has one color all over the page, from red at the bottom to violet at the top.
pub fn hue(note: Note) -> Int { 20 + (note - lowest) * 14 }

// A tuning has a note for every seat, in an order that makes a tune.
pub table Tuning | label: Str   | notes: [Note; 12] {
  playground     | "Playground" | [60, 64, 67, 69, 72, 76, 74, 79, 62, 81, 84, 67]
  scale          | "Do re mi"   | [60, 62, 64, 65, 67, 69, 71, 72, 74, 76, 77, 79]
  lullaby        | "Lullaby"    | [62, 69, 65, 72, 76, 74, 67, 77, 81, 64, 79, 60]
  moonlit        | "Moonlit"    | [64, 69, 71, 72, 76, 65, 77, 81, 60, 83, 84, 71]
}

expect name(60) == "C4" and name(70) == "A♯4" and name(71) == "B4" and name(84) == "C6"
expect step(61) == 0 and step(65) == 3 and step(71) == 6 and step(84) == 14
expect frequency(69) == 440.0 and frequency(81) == 880.0 and frequency(60).to_fixed(1) == "261.6"

test "the sharps are the notes that are named so" (note: Note) {
  expect is_sharp(note) == name(note).contains("♯")
}
