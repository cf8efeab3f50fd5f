# Reviews

## 2027-01-09, of 82899cd

I played the built page in Chromium. In 45 rings of 2 to 12 children, 4,050 random steps (the three
keys, Take back, moves of the hand, favorites and Start over) all agreed with a model of my own on
the landings, the crowns, the flag, the rescue and who is out. Take back also redrew the hand as it
was. The largest song, 1,320 syllables at the fastest tempo, kept its beat to the end.

I also tried two tabs, Back and Forward with each dialog open, storage that's full, blocked or cut
short, odd and damaged links, odd rhymes and names, held keys, Arabic and Korean keys, the chord
through Take back and muting, and 390 by 780. I had no real phone, speaker or screen reader.

### Bugs, worst first

Each begins in a new browser.

1. **A friend's rhyme can replace your own for good, without Make this my own.**
   - Input: use the rhyme "my pre-cious rhyme". Open a link whose rhyme is "a friend's rhyme", press
     Back to my own ring, and go Back in the browser. Press Change rhyme, go Forward in the browser,
     and press Use this rhyme without typing.
   - Right: your rhyme survives. README.md says that a ring from a link changes nothing that you've
     saved until you say yes to Make this my own.
   - Seen: the dialog stays open with the friend's rhyme, while the ring behind it becomes yours.
     After a reload, both your ring and My own have "a friend's rhyme", and yours is gone.
   - It happens the other way too. After Back to my own ring, press Change rhyme, go Back, and press
     Use this rhyme. Your rhyme goes into the link's address, over any rhyme that you had typed there.
2. **With two tabs, a later tuning is only partly saved, and Take back then changes a note.**
   - Input: in tab A, tap Forward. In tab B, press Lullaby. In A, press Do re mi, and then Take back.
   - Right: C4 D4 E4 F4 G4 A4 B4, as A shows before Take back. README.md says that the later change
     wins, and that Take back never undoes a change of a note.
   - Seen: Ada turns from C4 to Lullaby's D4, the same as Bo, and stays so after a reload. Neither tab
     chose that mix.
   - A rhyme does likewise. Tap in A, use "tab two rhyme" in B, and then use "Apples, peaches" in A.
     Start over in A changes to "tab two rhyme".
3. **The Japanese middle dot doesn't part syllables.**
   - Input: the rhyme `ど・れ・に・し・よ・う・か・な`, with the dot that a Japanese keyboard types (U+30FB).
   - Right: 8 syllables, as with `·`. README.md says that a middle dot parts two syllables.
   - Seen: "1 syllable". The half-width `･` isn't taken either.
4. **The banner hides the syllable that counts out the child at the top.**
   - Input: use "Ip dip", and tap Forward eight times.
   - Right: Ada's bubble shows "you!". The page has to be easy to read.
   - Seen: "Ada is out, and holds C4." covers all of the word at 390 by 780 and at 1366 by 650, and its
     top half at 1440 by 900.

### For the owner to decide

README.md names each of these, and each could hurt a player.

- **Should Take back undo the tap that counts a child out?** Make Gia the favorite, and tap Forward 13
  times, so that Skip says "now". Tap Forward by mistake. Gia is out, Take back is disabled, and only
  Start over is left. That's the slip that the ticket describes, but SPEC.md says that nobody rejoins.
- **Should B pause Sing it for me even when it takes nothing back?** Pressed just after a child goes
  out, it does nothing, and the song goes on.
- **Should a pick keep the notes that its own tab shows?** In tab A, give Ada A5 and Bo B5, and tap
  Forward. In B, press Lullaby. In A, which still shows your notes, give Cleo C6 and press Start over.
  Ada and Bo have Lullaby's notes, My notes isn't offered, and A5 and B5 are lost. Your rule is that
  no tuning loses the notes that you last picked.
- **Should an edit for a child who has left in another tab vanish without a word?** Tap in A, and
  remove Ada in B. In A, rename her Zoe, make her the favorite, and press Take back. She disappears,
  with her name and her crown.
