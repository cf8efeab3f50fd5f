// Reads a rhyme in which spaces and hyphens mark the syllables, as in "Tin-ker, tai-lor".
import unicode
import ./count { RhymeLength, most_syllables }

// This keeps a rhyme small enough to go in a link.
const most_bytes = 2000
const most_in_a_row = 8

pub data Syllable { text: Text, ends_word: Bool = false, ends_line: Bool = false }

pub type Problem = no_syllables | too_many_syllables(Int) | too_much_text

pub type Rhyme { pub readonly source: Text, pub readonly syllables: List<Syllable> }
  claim 1 <= @syllables.size <= most_syllables

pub fn Rhyme.new(source: Str) -> Rhyme fails Problem {
  claim if succeeds { result.source == source }

  if source.size > most_bytes { fail Problem.too_much_text }
  syllables = source.lines().flat_map(line => syllables_of(line))
  if syllables.is_empty() { fail Problem.no_syllables }
  if syllables.size > most_syllables { fail Problem.too_many_syllables(syllables.size) }
  Rhyme { source, syllables }
}

pub fn Rhyme.length(self) -> RhymeLength { @syllables.size }

// The positions of the syllables, a line at a time. A long line is cut into even rows.
pub fn Rhyme.rows(self) -> List<List<Int>> {
  var rows = List<List<Int>>(), line = List<Int>()
  for position, syllable in @syllables {
    line.push(position)
    if not syllable.ends_line { continue }
    row_size = line.size.ceil_div(line.size.ceil_div(most_in_a_row))
    for row in line.chunks(row_size) { rows.push(row) }
    line.clear()
  }

  rows
}

// Singers take a breath between lines, and a longer one between verses.
pub fn Rhyme.beats_before(self, position: Int) -> Int {
  if position == 0 { 3 } else if @syllables[position - 1].ends_line { 2 } else { 1 }
}

pub fn Problem.advice(self) -> Text {
  match self {
    :no_syllables => "Type at least one syllable."
    :too_many_syllables(found) => "That's {found} syllables, and the most is {most_syllables}."
    :too_much_text => "That's too much text for a counting rhyme."
  }
}

// Nobody can sing a stray "!" or "…", so it joins the syllable before it, if the line has one.
fn syllables_of(line: Str) -> List<Syllable> {
  var syllables = List<Syllable>()
  for word in unicode.words(line) {
    for piece in unicode.split_where(word, is_mark) {
      if can_be_sung(piece) {
        syllables.push(Syllable { text: piece })
      } else if edit syllables.last() is some(last) {
        last.text.add(piece)
      }
    }

    if edit syllables.last() is some(last) { last.ends_word = true }
  }

  if edit syllables.last() is some(last) { last.ends_line = true }
  syllables
}

// Text that's pasted from a book or a dictionary may have one of the hyphen's cousins.
fn is_mark(c: Char) -> Bool { unicode.category(c) == :dash_punctuation or c is '·' | '‧' }

fn can_be_sung(piece: Str) -> Bool {
  for c in piece.chars {
    if unicode.is_letter(c) or unicode.is_digit(c) or c == '&' { return true }
  }

  false
}

pub data Classic { title: Text, source: Text }

pub fn is_classic(source: Str) -> Bool { classics.any(classic => classic.source == source) }

pub const classics: List<Classic> = [
  Classic {
    title: "Apples, peaches",
    source: "Ap-ples, peach-es, pears and plums,\nTell me when your birth-day comes.",
  },
  Classic { title: "Ip dip", source: "Ip, dip, sky blue,\nWho's it? Not you!" },
  Classic {
    title: "Tinker, tailor",
    source: "Tin-ker, tai-lor, sol-dier, sai-lor,\nRich man, poor man, beg-gar-man, thief.",
  },
  Classic {
    title: "One potato",
    source: "One po-ta-to, two po-ta-to,\nThree po-ta-to, four,\n"
      + "Five po-ta-to, six po-ta-to,\nSev-en po-ta-to, more!",
  },
  Classic {
    title: "Am stram gram",
    source: "Am, stram, gram,\nPic et pic et co-lé-gram,\n"
      + "Bour et bour et ra-ta-tam,\nAm, stram, gram.",
  },
]
