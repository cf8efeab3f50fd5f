import ./notes { Note }

expect ["Ap", "peach", "day", "Tell", "moon", "you", "sky", "lé", "go", "7"].map(it => vowel_of(it))
  == [:ah, :ee, :eh, :eh, :oo, :oo, :ee, :eh, :oh, :ah]

expect puff_of("Six") == :hiss and puff_of("two") == :click and puff_of("more") is none

test "a voice's own note is its strongest, and none is louder" (note: Note, vowel: Vowel) {
  strengths = harmonics(notes.frequency(note), vowel)
  expect strengths.all(it => it <= strengths[1])
  expect (strengths.sum(it => it * it) - 1.0).abs() < 0.0001
}
