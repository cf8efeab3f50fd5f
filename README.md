# Counting Rhyme Keys

This is a web page on which you tap out a counting rhyme round a ring of singing children. Whoever
gets the last syllable sits down and holds their note, so the melody thins and the chord grows until
one child is left singing. Pick a favorite, and the page shows how to make her that child. It
synthesizes every sound itself.

## Running it

It's written in Stet, whose pages are experimental, and has been tried only in Chromium.

    stet run --watch    # serves it at http://127.0.0.1:8080, and needs Node 22.15 or later
    stet test           # checks the code and runs its tests, some of them in Chromium
    stet test --scripts # also listens to the built page and times it, which needs Python 3.10 or later
    stet prove          # proves its claims
    stet release        # writes the site to site/dist

## A first count

1. Run `stet run --watch`, and open http://127.0.0.1:8080. On a first visit there are seven children,
   and the rhyme is "Apples, peaches", which has 14 syllables.
2. Under **Who should be left singing?**, click Dev. The page says "Start on Dev to leave Dev
   singing. As it stands, Ada will be left."
3. Click **Move the hand**, so that the count starts on Dev.
4. Tap **Forward**, or press F, 14 times. The page says "Cleo is out, and holds G4."
5. Click **Sing it for me**, which taps the rest. Half a minute later, the page says "Dev is left
   singing!"

| Key | What it does |
|-|-|
| **Forward** (F) | The next child sings the next syllable. |
| **Skip** (S) | The hand hops over one child, and the one after sings. |
| **Reverse** (R) | The hand turns round, and the child behind sings. |
| **Take back** (B) | The latest tap is undone. |

A *tap* is a press of one of the first three, and a *trick* is a Skip or a Reverse. A *verse* is one
time through the rhyme. The *rescue* is the run of taps that the page suggests for saving your
favorite without moving the hand.

## Rules that must always hold

- Each tap sings exactly one syllable, and each verse counts out exactly one child.
- Children who are out never rejoin the melody, so **Take back** never undoes the tap that counts a
  child out.
- Each press of **Forward**, **Skip** or **Reverse** is exactly one tap, by mouse, touch or keyboard,
  however long it's held. Scrolling the page never taps.
- The suggested start leaves your favorite last if you tap only Forward, and is updated after any
  trick.
- From any moment at which your favorite is in, following the rescue leaves her last, and no run of
  taps does so with fewer tricks. Following it never changes the rest of it.
- Once a tap has been taken back, the count goes on exactly as if that tap had never been made.
  **Take back** never undoes a change of a name, a note or the favorite.
- An edit meant for one child never lands on another.
- In your own ring, no classic or tuning loses the last rhyme of your own that you used, or the notes
  that you last picked.
- Of two tabs' choices of the same thing, the later one is saved whole, even where it's what that tab
  already showed. Whatever you didn't choose there stays as the other tab left it.
- Nothing from a link reaches what you've saved until you say yes to **Make this my own**, and nothing
  that you've saved goes into a friend's link.

## The other rules

### The keys and the hand

- A reversal lasts until the next one, even into later verses, and Forward goes whichever way the
  hand is going.
- Moving the hand uses no syllable. It's allowed in the middle of a verse, even if that gives a child
  two syllables running.
- A key that types a letter that isn't Latin works as the key in its place on a US keyboard does.
  Where it types a Latin one, as on Dvorak, the letter decides. Typing in a field works no key.
- A finger taps as it lifts, so two that overlap sing in the order that they lift. One that stops a
  gliding page taps nothing.

### Take back

- It undoes this verse's taps, the latest first, and B undoes only one while it's held. The hand goes
  back to where it was just before the tap, even if you've moved it since. Taking back the very first
  tap leaves a count that hasn't begun.
- It cuts short a syllable that's still sounding. Nobody sings, the chord holds, and no bubble shows
  until the next tap.
- It takes back the taps of **Sing it for me** too, and pauses it.
- With nothing to take back, the button is disabled, and B doesn't even pause **Sing it for me**.

### The favorite and the rescue

- While your favorite is in and the count isn't over, the child on whom the next syllable should land
  holds a flag, and their name turns its color. A crown marks any key that keeps her on course.
- If she isn't on course, the rescue's tricks are listed. This verse's are marked in the rhyme, and a
  key says "now" when it's due.
- Where two rescues tie, the first tap at which they differ decides. Skip beats Reverse, and either
  beats Forward.

### Sing it for me, and the sound

- **Sing it for me** taps in time, and you can still put in taps, which always do what they say. It
  and the tune above the rhyme follow the rescue while there is one and **Save my favorite** is on.
  Otherwise they follow Forward.
- **Save my favorite** is off when the page opens, and is neither saved nor put in a link. It changes
  only when you flip it, which leaves the count as it was.
- The chord is silent while the tab is hidden. At the end it fades, and the last child sings alone.

### The rhyme

- **Change rhyme** offers five *classics*, or takes your own, marked as in `po-ta-to`. A space, any
  dash or a Latin middle dot (·) parts two syllables, and other punctuation doesn't. A different rhyme
  starts a new count.
- **My own** offers the draft that a classic has replaced since you opened the dialog, and then the
  last rhyme of your own that you used, and goes between the two. An empty field isn't set aside. An
  edited classic is, and takes the place of the draft that was set aside before.
- Cancel and Escape drop a draft without asking. The dialog also closes and drops it whenever the
  page goes from one ring to another.

### The ring

- A ring has from 2 to 12 children. Pick one in the picture to give them a name and a note, or to
  count from them. They join and leave only between counts, and that starts a new one.
- A *tuning* gives every child a note. **My notes** puts back those that the ring had just after you
  last pressed the piano, even if you pressed the note that the child had. Each goes back to the same
  child, and one who has joined since keeps theirs. It's offered only when it would change a note,
  and leaves the count as it was.

### Saving

- Your browser saves the rhyme, the ring and the favorite, along with the one rhyme and the one set of
  notes that are *kept* for **My own** and **My notes**. It doesn't save a count.
- In a ring that was saved before those were kept, the rhyme counts as your own unless it's a classic,
  and so do the notes unless they're a tuning.

### Two tabs

- A tab follows another's changes whenever its own count hasn't begun. Its hand stays where it was
  put, unless the rhyme or who is in the ring has changed. The ring's editor stays with its child
  when the seats shift.
- A tuning is saved as the notes that its own tab shows, child by child, so one who has joined in
  another tab keeps their note.
- A press of the piano keeps the notes of the saved ring, which has both tabs' changes. So **My
  notes** may then have another tab's tuning, and not the notes that your tab showed.
- A name, a note, a crown or a removal for a child who has left in another tab isn't saved, and the
  page doesn't say so.

### Links

- **Copy link** shares the rhyme, the ring and the favorite. What's kept never goes into a link, and
  is neither offered nor changed while you play one.
- Changes to a link's ring stay in the address. After **Back to my own ring**, the browser's Back
  returns to them.
- **Make this my own** asks first, and on no, nothing changes. On yes, the link's ring replaces your
  own and leaves the address, and the count goes on. If it can't be saved, it stays in the address.
- Its rhyme and notes then count as your own. But if it has a classic, **My own** still gives your
  earlier rhyme. If it has a tuning, **My notes** still has the notes of any child who was in your ring
  too, with the same id and name.

### The layout

- In a ring of any size, no name covers a face, and no head covers a name. A wide name is squeezed to
  fit its tag, and it's plain whose the flag is. A bubble may cover a neighbor's name until the next
  tap, but never the pointing finger.
- However far you scroll, nothing lies over **The song so far**. In a window of at least 961 by 620,
  the picture stays in sight beside a long rhyme.
- Where the page has one column, the next syllable and the next trick are above the keys. At 390 by
  780, they're in sight with the ring, the keys and **Take back**, also for a link's ring.
- **Add a child**, **Remove** and **Count from here** stay under the pointer from one click to the
  next, on a phone too. The page scrolls to keep them there. Where it can't, it leaves a gap above
  their card until the next tap, or at its foot until you scroll up.

## Known limits

- A rhyme has at most 120 syllables and 2,000 bytes of text, which is 2,000 plain English letters.
- A name has 12 characters at most.
- The promise about classics and tunings is for your own ring, and not for a link's. There, a classic
  loses a rhyme that you've typed, and a tuning loses the notes that you've picked.
- Syllables run from left to right in any script.
- Sideways phones, and ones 320 wide, aren't fitted.
- The Japanese middle dot (・ or ･) doesn't part syllables.
- The banner can hide the top child's bubble.
- High contrast loses the next syllable's mark and the favorite's name.

## What's proved

These hold for every ring, every length of rhyme and any mix of taps. They're about the rules alone,
and not about the controls that call them.

- **The count.** Each tap sings one syllable until one child is left, and then does nothing. The hand
  goes to the nearest child who is in, and only a skip passes one over. Each verse removes just the
  child who had its last syllable, who joins the chord and never rejoins that count.
- **Take back.** The latest tap can be taken back exactly when it counted nobody out. The count is
  then just as it was before that tap, and the rhyme and the ring stay as they are. That doesn't cover
  another tab's changes, which come in once the first tap is taken back.
- **The advice.** There's a suggested start exactly when the favorite is in, and Forward from there
  leaves her last. A key earns a crown exactly when it, and then only Forward, does so. The tune
  ahead is what has been sung of this verse, and then what the planned taps will sing.
- **The rescue.** There's one exactly when she's in and the count isn't over. It leaves her last, and
  every other run that does has more tricks or loses the tie. Following it doesn't change the rest of
  it. It has no tricks exactly when she's on course, and the list has just its tricks, in order.
- **Edits.** A name, a note, the favorite and **My notes** leave the count as it was, and nobody joins
  or leaves while it's under way. No two children in a game share an id, and **My notes** gives each
  note back by that id.
- **Saving.** In a tab that's up to date, saving an edit gives just the ring that the tab has. On top
  of another tab's changes, a rhyme, a name, a note, a tuning or a crown replaces only itself, and a
  newcomer or a removal leaves the other children and their crown alone.
- **What's kept.** Using a rhyme keeps it, unless it's a classic. Picking a note keeps the saved
  ring's notes, unless that child has left. No other edit touches what's kept.

These are proved of the page itself, and rely on Stet's experimental model of a page:

- Once the page has loaded, a new count is started only by **Start over**, **Sing it for me** when the
  count is over, a different rhyme, a child who joins or leaves, going between a link's ring and your
  own, or another tab's change before the first tap.
- Only the three keys and **Sing it for me** use up syllables, and only **Take back** gives one back. A
  press of F, S, R or B makes or takes back at most one tap, and no more while it's held.
- A tap asks just the child that it lands on to sing, and their own note goes to the synth once,
  unless the sound is off or the tab is hidden. Apart from the chord, only a tap, trying a note and
  the closing solo ask anyone to sing, and never a child who was already out.
- Nothing is saved while you're playing a link's ring, except by **Make this my own** after a yes.

The first two list which controls may do what, so they also cover controls that are added later. But
they list the rhyme's dialog as a whole, and wouldn't stop new code in play.stet from swapping in a
copy of an earlier game.

The count, the advice and the rescue are also proved not to panic. Elsewhere, an index or a sum that
isn't proved safe is checked as it runs, and the claims are about the calls that return. That the
rescue's planner was made for the current rhyme is checked on every call. A saved or linked ring is
checked as it's read, and gives way to your own or the first one if it breaks a limit. A favorite who
isn't in it is just dropped.

## What's only tested

- **The controls call the right rules, and the page shows their answers.** play.tests uses the
  controls beside a slow model, which finds the rescue by trying every run.
- **Each control saves the right edit.** two_tabs.tests makes edits at random in two tabs. That a
  newcomer doesn't get the id of a child who has left rests on a random number.
- **The page notices a link, and saves nothing from it once you're back in your own ring.** links.tests
  types and crosses between the two at random.
- **A click or a touch is one tap.** fingers.tests mixes three fingers, the mouse and the keyboard.
  Touch is emulated, and no real phone has been tried. keyboards.py tries eleven layouts.
- **The layout keeps its rules.** The tests measure every size of ring, with the children at rest, and
  several windows. No real screen reader has been tried.
- **Taps keep up with the fastest tempo,** as they have to with 12 children and 120 syllables. In
  tempo.py one takes 10 to 20 ms, and the fastest beat is 125 ms.
- **The right notes are heard.** listen.py records the built page, and checks the 25 pitches, the
  chord and the solo, and that nothing clips. Nothing tries a real speaker, or how the words sound.

Splitting a rhyme into syllables, telling a classic or a tuning from your own work, what **My own**
offers, the picture, the page's sentences and the tempo are only tested too.

## The code

It's in site/src, where a file's tests and styles have the same name as it does.

| Files | What they have |
|-|-|
| count, forecast, rescue | Counting out, the suggested start, and the fewest tricks |
| rhyme, notes, child, game | Syllables, pitches, who a child is, and a ring with its count |
| own_ring | What's saved and kept, and what each edit does to it |
| proofs/ | Why forecast, rescue and own_ring are right, which the page never runs |
| play, edits | This tab's game, and the edits that change it and are saved |
| saving, links | Storage and other tabs, and the ring in the address with its buttons |
| keys, keyboard, fingers | The three keys, their letters, and touch |
| take_back, autoplay | Take back, and the row of controls with Sing it for me |
| sound, choir, synth, voice | What's heard, the port that it goes through, Web Audio, and vowels |
| stage, figure, scenery, layout | The picture |
| lyrics, rhyme_editor | The rhyme and its dialog |
| ring_editor, piano, steady | The ring's editor, and holding it under the pointer |
| favorite, cue, song, words | The advice, the next syllable, the song so far, and their sentences |
| app | The page's frame, and the claims about which control may do what |
| two_tabs.tests, make_my_own.tests | Tests that span several files |
| helpers.tests, saving_helpers.tests | What the tests share |
| slow_model.tests | The slow model, which must stay separate from the rules that it checks |

The scripts that drive the built page are in site/test, where harness.py runs each one's scenes.

The page uses Stet's look, icons, dialog, toasts and shortcuts. It leaves out extra/undo, which swaps
in a whole earlier value, and so would get round the proof that a child who is out stays out;
extra/sortable, since the children stand in a drawn ring and not in a list; and tooltips, since the
keys say what they do on their faces.
