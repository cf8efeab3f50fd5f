# Reviews

The owner has answered every question below, and for each the page stays as it is. Three of the bugs
are known limits in README.md: the Japanese middle dot, the banner and high contrast. The rest are
fixed.

## 2027-01-09, of 82899cd

I played the built page in Chromium. In 45 rings of 2 to 12 children, 4,050 random steps (the three
keys, Take back, moves of the hand, favorites and Start over) all agreed with a model of my own on
the landings, the crowns, the flag, the rescue and who is out. Take back also redrew the hand as it
was. The largest song, 1,320 syllables at the fastest tempo, kept its beat to the end.

I also tried two tabs, Back and Forward with each dialog open, storage that's full, blocked or cut
short, odd and damaged links, odd rhymes and names, held keys, Arabic and Korean keys, the chord
through Take back and muting, and 390 by 780. I had no real phone, speaker or screen reader.

### Bugs, worst first

Each begins in a new browser.

1. **A friend's rhyme can replace your own for good, without Make this my own.**
   - Input: use the rhyme "my pre-cious rhyme". Open a link whose rhyme is "a friend's rhyme", press
     Back to my own ring, and go Back in the browser. Press Change rhyme, go Forward in the browser,
     and press Use this rhyme without typing.
   - Right: your rhyme survives. README.md says that a ring from a link changes nothing that you've
     saved until you say yes to Make this my own.
   - Seen: the dialog stays open with the friend's rhyme, while the ring behind it becomes yours.
     After a reload, both your ring and My own have "a friend's rhyme", and yours is gone.
   - It happens the other way too. After Back to my own ring, press Change rhyme, go Back, and press
     Use this rhyme. Your rhyme goes into the link's address, over any rhyme that you had typed there.
2. **With two tabs, a later tuning is only partly saved, and Take back then changes a note.**
   - Input: in tab A, tap Forward. In tab B, press Lullaby. In A, press Do re mi, and then Take back.
   - Right: C4 D4 E4 F4 G4 A4 B4, as A shows before Take back. README.md says that the later change
     wins, and that Take back never undoes a change of a note.
   - Seen: Ada turns from C4 to Lullaby's D4, the same as Bo, and stays so after a reload. Neither tab
     chose that mix.
   - A rhyme does likewise. Tap in A, use "tab two rhyme" in B, and then use "Apples, peaches" in A.
     Start over in A changes to "tab two rhyme".
3. **The Japanese middle dot doesn't part syllables.**
   - Input: the rhyme `ど・れ・に・し・よ・う・か・な`, with the dot that a Japanese keyboard types (U+30FB).
   - Right: 8 syllables, as with `·`. README.md says that a middle dot parts two syllables.
   - Seen: "1 syllable". The half-width `･` isn't taken either.
4. **The banner hides the syllable that counts out the child at the top.**
   - Input: use "Ip dip", and tap Forward eight times.
   - Right: Ada's bubble shows "you!". The page has to be easy to read.
   - Seen: "Ada is out, and holds C4." covers all of the word at 390 by 780 and at 1366 by 650, and its
     top half at 1440 by 900.

### For the owner to decide

README.md names each of these, and each could hurt a player.

- **Should B pause Sing it for me even when it takes nothing back?** Pressed just after a child goes
  out, it does nothing, and the song goes on.
- **Should a pick keep the notes that its own tab shows?** In tab A, give Ada A5 and Bo B5, and tap
  Forward. In B, press Lullaby. In A, which still shows your notes, give Cleo C6 and press Start over.
  Ada and Bo have Lullaby's notes, My notes isn't offered, and A5 and B5 are lost. Your rule is that
  no tuning loses the notes that you last picked.
- **Should an edit for a child who has left in another tab vanish without a word?** Tap in A, and
  remove Ada in B. In A, rename her Zoe, make her the favorite, and press Take back. She disappears,
  with her name and her crown.

## 2027-01-09, a second review, of 63eb091

The code is the same as above, so those bugs and questions still stand. I played the built page in
Chromium with mouse, touch and key events, and looked at how it takes input and where it moves.

These held up: fast clicks and touches, Caps Lock, a held Enter, the keys after a button is disabled
or behind Make this my own, an input method in a name, and clicking each child in every size of
ring. So did links with `&#%+` in them, two links in one history, a page that Back restores from the
browser's cache, the real sound in a hidden tab, dark mode, and 390 by 780 with a touch screen's
larger buttons. Touch and high contrast were emulated. I had no real phone, speaker or screen reader.

### Bugs, worst first

Each begins in a new browser, at 1440 by 900 unless it says otherwise.

1. **Remove and Add a child jump from under the pointer, and the next click can lose My notes.**
   - Input: give Cleo A5, press Lullaby, and make Bo the favorite. Pick Ada, and click Remove twice,
     a second apart, without moving the mouse.
   - Right: both clicks are on Remove, and My notes still has Cleo's A5. README.md says that trying
     things doesn't cost you your work.
   - Seen: the first click moves the card up 50 pixels, and the second plays the piano. Bo stays, and
     now has B5. My notes is gone, and after a reload it gives Cleo Lullaby's F4. Her A5 is lost.
   - Likewise, make Gia the favorite and click Add a child twice. The second click lands on Remove,
     so there are seven children and not nine. That happens at 390 by 780 too.
2. **Two touches that overlap are both lost.**
   - Input: on a touch screen of 390 by 780, put one thumb on Forward. Put the other on Skip 20 ms
     before the first lifts, and then lift it too, as in quick playing with two thumbs.
   - Right: Ada and Cleo sing, and 2 of 14 are sung. SPEC.md says that each tap consumes a syllable.
   - Seen: 0 of 14 are sung, every time. With 20 ms between the touches, both count.
3. **A click on the top edge of a key presses it down, and sings nothing.**
   - Input: click Forward 2 pixels below its top edge, holding the button for a tenth of a second.
   - Right: Ada sings, and 1 of 14 is sung, as anywhere else on the key.
   - Seen: 0 of 14 are sung. The top 3 or 4 pixels of all three keys do this.
4. **In high contrast, the rhyme doesn't show where you are, and the favorite has no name.**
   - Input: turn on forced colors, light or dark. Make Dev the favorite, and tap Forward twice.
   - Right: "peach" is marked as next, and Dev's face has his name. The page has to be easy to read.
   - Seen: sung, next and later syllables look alike, and the staff is gone. Under "Who should be
     left singing?", every name but Dev's can be read.

### For the owner to decide

- **Should a classic or a tuning lose work that you did on a link's ring?** Open a link, use the rhyme
  "my pre-cious rhyme", and then use "Ip dip". My own isn't offered, and the rhyme is in neither the
  address nor the history. Lullaby loses a picked note in the same way. README.md says that nothing
  is kept there, but also that no classic or tuning loses your last rhyme or notes.
- **Should pressing the note that a child already has replace My notes?** Give Ada A5, press Lullaby,
  and press her lit D4 just to hear it. No note changes, but My notes goes, and A5 is lost.
  README.md says that any press is a pick.
- **Should a stray key in a classic replace the rhyme that you've just typed?** In the dialog, type a
  rhyme, press Ip dip, type a space, and press Tinker, tailor. My own now gives only Ip dip and its
  space. README.md says that it offers what you've typed since opening the dialog.
- **Should a name stop at 12 letters without a word?** "Mary-Elizabeth" becomes "Mary-Elizabe".
  README.md gives no limit, and says that a long name isn't cut.
- **Should a Hebrew rhyme run from right to left?** `אן דן די-נו` is right in the field, but the preview
  and the rhyme's card put its syllables from left to right. Sheet music often does that too.
- **Should small and sideways phones fit?** At 844 by 390, the ring is 546 pixels tall and the keys
  are under it, so you can't see the whole ring as you tap. At 320 wide, the page is 16 pixels too wide.
