fn texts(source: Str) -> List<Text> { Rhyme(source).syllables.map(syllable => syllable.text) }

expect texts("Tin-ker, tai-lor\r\nspy") == ["Tin", "ker,", "tai", "lor", "spy"]
expect texts("  -one--two-  - three ") == ["one", "two", "three"]
expect texts("… un , deux !") == ["un,", "deux!"]
expect texts("co·lé‧gram\u{a0}1 ど-れ") == ["co", "lé", "gram", "1", "ど", "れ"]
expect texts("fish & chips") == ["fish", "&", "chips"]
expect classics.map(classic => texts(classic.source).size) == [14, 8, 16, 27, 20]

expect Rhyme("") fails :no_syllables
expect Rhyme(" - ?!\n") fails :no_syllables
expect Rhyme("la ".repeat(120)).length() == 120
expect Rhyme("la ".repeat(121)) fails :too_many_syllables(121)
expect Rhyme("a".repeat(2001)) fails :too_much_text

expect Rhyme("a-b c\n\nd").syllables.map(it => it.ends_word) == [false, true, true, true]
expect Rhyme("a-b c\n\nd").rows() == [[0, 1, 2], [3]]
expect Rhyme("a b c d e f g h i").rows() == [[0, 1, 2, 3, 4], [5, 6, 7, 8]]
expect [0, 1, 2].map(position => Rhyme("a-b\nc").beats_before(position)) == [3, 1, 2]

type Gap = space | hyphen | new_line | stray_dash

table gap_text(gap: Gap) -> Str {
  :space      => " "
  :hyphen     => "-"
  :new_line   => "\n"
  :stray_dash => " - "
}

test "each syllable is read once, and is in one row" (gaps: List<Gap>) {
  if gaps.size >= most_syllables { return }
  var source = "s0", expected: List<Text> = ["s0"]
  for gap in gaps {
    source.add("{gap_text(gap)}s{expected.size}")
    expected.push("s{expected.size}")
  }

  expect texts(source) == expected
  rows = Rhyme(source).rows()
  expect rows.flat_map(row => row) == List.filled_by(expected.size, position => Int(position))
  expect rows.all(row => 1 <= row.size <= 8)
}

test "a long dash between two words doesn't make them one syllable" {
  expect texts("One, two, three—you're out!") == ["One,", "two,", "three", "you're", "out!"]
}

// These are all of Unicode 14's dash punctuation.
const dashes = "-֊\u{5be}᐀᠆‐‑‒–—―⸗⸚⸺⸻⹀⹝〜〰゠︱︲﹘﹣－\u{10ead}"

test "every dash parts two syllables, with or without spaces" {
  gap = each("", " ")
  for dash in dashes.chars { expect texts("one{gap}{dash}{gap}two") == ["one", "two"] }
}
