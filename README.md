# Counting Rhyme Keys

Tap out a counting rhyme round a ring of singing children. Whoever gets the last syllable sits down
and holds their note, so the melody thins and the chord grows until one child is left singing. The
page synthesizes every sound itself.

It's written in Stet, whose pages are experimental. It has been tried only in Chromium.

    stet run --watch    # serves it at http://127.0.0.1:8080, and needs Node 22.15 or later
    stet test           # checks the code and runs its tests, some of them in Chromium
    stet test --scripts # also listens to the built page and times it, which needs Python 3.10 or later
    stet prove          # proves its claims
    stet release        # writes the site to site/dist

## How to play

| Key | What it does |
|-|-|
| **Forward** (F) | The next child sings the next syllable. |
| **Skip** (S) | The hand hops over one child, and the one after sings. |
| **Reverse** (R) | The hand turns round, and the child behind sings. The count stays turned. |
| **Take back** (B) | The latest tap is undone, unless it counted a child out. |

- A key that types a letter that isn't Latin taps as the key in its place on a US keyboard does.
  Where it types a Latin one, as on Dvorak, the letter decides. Typing in a field taps nothing.
- **Change rhyme** takes your own, of up to 120 syllables, marked as in `po-ta-to`.
- Pick a child in the picture to give them a name and a note, or to count from them. A ring has
  from 2 to 12 children.
- Pick a favorite, and a flag shows where to start. **Move the hand** goes there, and a crown marks
  any key that keeps your favorite on course.
- Beside that advice are the tricks of the *rescue*: the skips and reversals that save your favorite
  without moving the hand. This verse's are marked in the rhyme, and a key says "now" when it's due.
- **Sing it for me** taps Forward in time, or the rescue's keys while **Save my favorite** is on. You
  can still put in skips and reversals.
- The rhyme, the ring and the favorite are kept in your browser, and **Copy link** shares them. A
  count that's under way isn't kept.

## The owner's rules

These must always hold:

- Children who are out never rejoin the melody. So **Take back** never undoes the tap that counts a
  child out.
- Each press of **Forward**, **Skip** or **Reverse** is exactly one tap, by mouse, touch or keyboard,
  however long it's held. Scrolling the page never taps.
- An edit meant for one child never lands on another.
- In your own ring, no classic or tuning loses the last rhyme of your own that you used, or the notes
  that you last picked.
- Nothing from a link reaches what you've saved until you say yes to **Make this my own**, and nothing
  that you've saved goes into a friend's link.
- Of two tabs' choices of the same thing, the later one is saved whole, even where it's what that tab
  already showed. Whatever you didn't choose there stays as the other tab left it.
- From any moment at which your favorite is in, following the rescue leaves her last, and no run of
  taps does so with fewer tricks.
- Following the rescue never changes the rest of it.
- Once a tap has been taken back, the count goes on exactly as if that tap had never been made.
- **Take back** never undoes a change of a name, a note or the favorite.

Trying things doesn't cost you your work. One rhyme and one set of notes are kept, without asking,
and they outlast a reload.

- **My own**, in the rhyme's dialog, offers what you've typed since opening it, and then the last
  rhyme of your own that you used. Cancel and Escape drop a draft without asking.
- **My notes**, beside the tunings, puts back the notes that the whole ring had just after you last
  picked one on the piano. Each goes back to the same child, and a child who has joined since keeps
  theirs. It's offered only when it would change a note, and leaves the count as it was.
- In a ring that was saved before these were kept, the rhyme counts as your own unless it's a
  classic, and so do the notes unless they're a tuning.
- What's kept never goes into a link, and is neither offered nor changed while you play a ring from
  a link.

Whenever the page goes from one ring to another, the rhyme's dialog closes and drops its draft, as
Cancel does.

A ring from a link has **Make this my own**, which asks first. On yes, its rhyme, children and
favorite replace your own ring, it leaves the address, and the count goes on as it was. Its rhyme
and notes then count as your own, as in a ring that was saved before. On no, nothing changes.

**Make this my own** doesn't drop what's kept. If the link has a classic, **My own** still gives your
earlier rhyme. If it has a tuning, **My notes** still has the notes of any child who was in your ring
too, which means that they have the same id and name.

**Add a child** and **Remove** stay under the pointer from one click to the next, in any size of ring,
with or without a favorite, and on a phone too.

The hand may be moved in the middle of a rhyme, even if that gives a child two syllables running.

**Take back** undoes this verse's taps, the latest first. That syllable is next again, and the hand is
where it was just before the tap, going the way it went then, even if you've moved it since.

- When no tap can be taken back, the button is disabled and B does nothing. That's so in a new
  count, and whenever the latest tap counted a child out.
- It isn't a tap. Nobody sings, the chord holds, and no bubble shows until the next tap.
- It takes back the taps of **Sing it for me** too, and pauses it.
- Taking back the very first tap leaves a count that hasn't begun.
- B works as F, S and R do: on any keyboard, once while it's held, and not while you type in a field.

A *trick* is a Skip or a Reverse. The *rescue* is the run of taps, from now to the end of the count,
that leaves the favorite last with the fewest tricks. It never moves the hand.

- Where two runs tie, the first tap at which they differ decides: Skip beats Reverse, and either
  beats Forward.
- There's a rescue whenever the favorite is in and the count isn't over, and it's always up to date.
  When she's on course it has no tricks, and there's no list.
- **Save my favorite** is off when the page opens, and is neither saved nor put in a link. Flipping
  it leaves the count as it was, and your own keys always do what they say.
- While it's on and there's a rescue, **Sing it for me** and the tune above the rhyme follow the
  rescue. Otherwise they follow Forward.
- With 12 children and 120 syllables, taps keep up with the fastest tempo.

The page has to be easy to read:

- In a ring of any size, no name covers a face, and no head covers a name.
- It's plain whose the flag is, and no bubble hides the pointing finger.
- A bubble can cover a neighbor's name until the next tap, and that's fine.
- However far you scroll, nothing lies over **The song so far**. In a window of at least 961 by
  620, the picture stays in sight beside a long rhyme.
- At 390 by 780, the ring, the three keys, **Take back**, the next syllable and the next trick are in
  sight together, also for a ring from a link.

## Known limits

- A name has 12 characters at most.
- The promise about classics and tunings is for your own ring, and not for a link's. There, a classic
  loses a rhyme that you've typed, and a tuning loses the notes that you've picked.
- Syllables run from left to right in any script.
- Sideways phones, and ones 320 wide, aren't fitted.
- The Japanese middle dot (・ or ･) doesn't part syllables.
- The banner can hide the top child's bubble.
- High contrast loses the next syllable's mark and the favorite's name.

## The rules that it keeps

### Proved of the game

These hold for every ring, every length of rhyme and any mix of taps:

- Each tap sings exactly one syllable, until one child is left. After that, a tap does nothing.
- The hand goes from each child who is in to the nearest other, and only a skip passes one over.
- Each completed rhyme removes exactly one child, the one who had its last syllable. The chord is
  exactly the children who are out.
- A child who is out never rejoins that count, or sings in one of its later verses. Moving the hand
  brings nobody back, and uses no syllable. Taking back a tap brings nobody back either, and
  changes no finished verse.
- The latest tap can be taken back exactly when it counted nobody out. The count is then just as it
  was before that tap, wherever the hand has been moved since, and the rhyme, the names, the notes
  and the favorite stay as they are. But taking back the very first tap also lets in another tab's
  changes, and the proof doesn't cover those.
- If the next syllable lands on the suggested child and every tap is Forward, the favorite is left
  last. That holds at any moment, so it holds after any skip or reversal. There's a suggestion
  exactly when the favorite is still in.
- A key earns a crown exactly when tapping it, and then only Forward, leaves the favorite last.
- There's a rescue exactly when the favorite is in and the count isn't over. Tapping it leaves her
  last. Every other run of taps that does so has more tricks, or as many and loses the tie.
- After the rescue's first tap, the new rescue is the rest of the old one.
- The rescue has no tricks exactly when she's on course. The tricks that are listed for a run of taps
  are just its skips and reversals, in order, each with its verse and its number in that verse.
- The tune ahead is what has been sung of this verse, and then what the planned taps will sing, or
  Forward if there are none. That the switch decides which are planned is only tested.
- Changing a name, a note or the favorite leaves the count as it was, and no child can be added or
  removed while it's under way.
- Saving a rhyme, a name, a note or a tuning's notes replaces just that in the saved ring, whatever
  was there. That each control saves the right choice is only tested.
- Saving what has changed in a tab replaces no other rhyme, name or note. No child is dropped unless
  they were removed, and choosing a child who has left doesn't change the saved favorite. Saving a
  new child, a removal or any other favorite is only tested.
- Saving and **My notes** know a child by an id, which no two children in a game share. That a
  newcomer doesn't get the id of a child who has left is only tested, and rests on a random number.
- Saving an edit of the ring doesn't touch what's kept for **My own** and **My notes**. Using a rhyme
  keeps it, unless it's a classic. Picking a note keeps all the notes of the saved ring, which may
  have another tab's, unless that child has left. Telling a classic or a tuning from your own work
  is only tested.
- **My notes** gives each note back to its own child, changes nobody else, and leaves the count as it
  was.

These proofs are about the rules alone, in which a child is a seat and a rhyme is a number of
syllables. That the page uses the rules, and draws, sounds and saves their answers, is only tested,
apart from what follows.

### Proved of the page

- Once the page has loaded, only these can start a new count: **Start over**, **Sing it for me**
  when the count is over, a different rhyme, a child who joins or leaves, going between a friend's
  ring and your own, and another tab's change before the first tap.
- Only the three keys and **Sing it for me** use up syllables, and only **Take back** and its key give
  one back. A press of F, S, R or B makes or takes back at most one tap, and no more while it's
  held. That the buttons act once, and which tap each key makes, are only tested.
- A tap asks just the child that it lands on to sing. A child who is asked has their own note sent
  to the synth, once, unless the sound is off or the tab is hidden.
- Apart from the chord, only a tap, trying a note and the closing solo ask anyone to sing, and none
  of them asks a child who was already out.
- Nothing is saved while you're playing a ring that came in a link, except by **Make this my own**
  after a yes. Noticing that it came in a link is only tested. It isn't proved that nothing from the
  link is saved once you're back in your own ring.

The first two work by listing which controls may do what, so they also cover controls that are added
later. The rhyme's dialog is listed as a whole, so which of its buttons starts a new count is only
tested. The lists wouldn't stop new code in play.stet from swapping in a copy of an earlier game.
All five rely on Stet's experimental model of a page.

[REVIEWS.md](REVIEWS.md) is a record of what was found where the proofs stop. What still stands is
under Known limits.

### Only tested

- **That the controls call those rules, and the page shows their answers.** play.tests uses the
  keys, **Take back**, the ring's editor, the rhyme and the other controls of a count beside a slow
  model. It compares who is out, the flag, the crowns, the tune, and the notes that are to be sung
  and held. It also compares the list, the marks, "now" and the taps of **Sing it for me** with a
  rescue that's found by trying every run. app.tests presses every other control that Tab reaches,
  and sees that the count stays as it was. keys.tests sees that **Take back** redraws the hand, drops
  the bubble and pauses **Sing it for me**.
- **That it's easy to read.** stage.tests measures the widest names, the flag and the widest bubble
  in every size of ring, with the children at rest. cue.tests measures a phone's first screen.
  app.tests scrolls the page in five windows, and sees that no part lies over another. No real screen
  reader has been tried.
- **That the later of two tabs wins.** saving.tests makes choices at random in two tabs that are both
  counting, and watches what's saved from a third.
- **That the ring's buttons stay still.** ring_editor.tests clicks on one spot, from 12 children to 2
  and back, on a desktop and a phone.
- **Keeping up.** site/test/tempo.py times taps with 12 children and 120 syllables, and taking them
  back. One takes about 10 ms on a desktop processor, where the fastest beat is 125 ms.
- **What's heard.** site/test/listen.py records the built page in Chromium. It checks that all 25
  notes are within a fifth of a semitone, that the chord grows, holds and is released, that the last
  child sings alone, and that nothing clips. Those are rendered offline. It also listens in real
  time to the first key press, under the browser's rule about when sound may start. Nothing tries a
  real speaker, or checks how the vowels and consonants sound.
- **That nothing passes between a link and your own ring.** saving.tests types and crosses between
  them at random, and looks for each one's words in the other. site/test/history.py comes back to a
  page that the browser has kept.
- **That a press is one tap.** keys.tests mixes three fingers, the mouse and the keyboard at random,
  and clicks round each key's edges. site/test/touches.py holds, swipes and stops a gliding page in
  real time. Touch is emulated, and no real phone has been tried.
- **Other keyboards.** site/test/keyboards.py sends Chromium the key presses of eleven layouts.
- Splitting a rhyme into syllables, the picture, the page's sentences, the tempo, what **My own**
  offers, saving and links.

### Checked at run time

A saved or linked ring is checked as it's read, and gives way to your own or the first one if it
breaks a limit. A favorite who isn't in it is just dropped. The counting, the forecast and the
rescue are proved not to panic. That the rescue's planner was made for the current rhyme is checked
on every call. Elsewhere, an index or a sum that isn't proved safe is checked as it runs, and the
claims are about the calls that return.

## Where the brief was silent

- A space, any dash or a Latin middle dot (·) parts two syllables. Other punctuation doesn't.
- All three keys are taps, so each sings a syllable.
- A finger taps as it lifts, so two that overlap sing in the order that they lift. One that swipes, or
  that stops a page that's still gliding, taps nothing.
- A reversal lasts until the next one, even into later verses. "Plain forward counting" means
  tapping only Forward, whichever way the hand is going.
- In the middle of a rhyme, the suggested start is where the *next* syllable has to land. Moving the
  hand there isn't a tap, and uses no syllable.
- The flagged child holds the flag, and their name turns its color. A wide name is squeezed to fit
  its tag.
- The next syllable and the next trick are above the keys wherever the page has one column.
- **Count from here** stays under the pointer, as **Add a child** and **Remove** do. The page scrolls to
  keep them there. Where it can't, it leaves a gap above their card until the next tap, or at its foot
  until you scroll up.
- **Take back** cuts short a syllable that's still sounding. If it has nothing to take back, B doesn't
  pause **Sing it for me**.
- **Save my favorite** stays as it is through **Start over** and any change of rhyme, ring or favorite.
- The chord is silent while the tab is hidden. At the end it fades, and the last child sings alone.
- A new rhyme or a change of who is in the ring starts a new count, as **Start over** does.
- Changes to a ring that came in a link stay in the address. After **Back to my own ring**, the
  browser's Back returns to them. If **Make this my own** can't save, the ring stays in the address.
- Once what you typed is back in the field, **My own** gives the kept rhyme, and goes between the
  two. An empty field isn't set aside.
- Any press of the piano is a pick, even of the note that the child has. With two tabs open, it
  keeps the notes of the saved ring, which has both tabs' changes.
- Whenever its count is waiting for a first tap, a tab follows what has been changed in another, as
  it does once that tap has been taken back. Its hand stays where it was put, unless the rhyme or
  who is in the ring has changed.
- A tuning is saved as the notes that its own tab shows, each for its own child. So a child who has
  joined in another tab keeps their note, as with **My notes**.
- A name, a note, a crown or a removal for a child who has left in another tab isn't saved. The
  ring's editor stays with its child when the seats shift.

## The code

It's in site/src, where a file's tests and styles have the same name as it does. The scripts that
drive the built page are in site/test.

| Files | What they have |
|-|-|
| count, forecast | The rules of counting out, and the suggested start |
| rescue, proofs/rescue | The fewest tricks that save the favorite, and why they're the fewest |
| rhyme, notes, game | Syllables, pitches, and the ring of children |
| own_ring | What's saved, with the rhyme and the notes that are kept |
| play, saving, autoplay | The page's state |
| sound, choir, synth, voice | What's heard, the port that it goes through, Web Audio, and vowels |
| stage, figure, scenery, layout | The picture |
| steady | Keeping the ring's editor under the pointer |
| app, keys, cue, lyrics, rhyme_editor, favorite, words, ring_editor, piano, song | The rest of the page |

It uses Stet's look, icons, dialog, toasts and shortcuts. It leaves out extra/undo, which swaps in
a whole earlier value, and so would get round the proof that a child who is out stays out;
extra/sortable, since the children stand in a drawn ring and not in a list; and tooltips, since the
keys say what they do on their faces.
