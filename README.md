# Counting Rhyme Keys

Tap out a counting rhyme round a ring of singing children. Whoever gets the last syllable sits down
and holds their note, so the melody thins and the chord grows until one child is left singing. The
page synthesizes every sound itself.

It's written in Stet, whose pages are experimental. It has been tried only in Chromium.

    stet run --watch    # serves it at http://127.0.0.1:8080, and needs Node 22.15 or later
    stet test           # checks the code and runs its tests, some of them in Chromium
    stet prove          # proves its claims
    stet release        # writes the site to site/dist

## How to play

| Key | What it does |
|-|-|
| **Forward** (F) | The next child sings the next syllable. |
| **Skip** (S) | The hand hops over one child, and the one after sings. |
| **Reverse** (R) | The hand turns round, and the child behind sings. The count stays turned. |

- **Change rhyme** takes your own, of up to 120 syllables, marked as in `po-ta-to`.
- Pick a child in the picture to give them a name and a note, or to count from them. A ring has
  from 2 to 12 children.
- Pick a favorite, and a flag shows where to start. **Move the hand** goes there, and a crown marks
  any key that keeps your favorite on course.
- **Sing it for me** taps Forward in time. You can still put in skips and reversals.
- The rhyme, the ring and the favorite are kept in your browser, and **Copy link** shares them. A
  count that's under way isn't kept.

## The rules that it keeps

These are proved for every ring, every length of rhyme and any mix of taps:

- Each tap sings exactly one syllable, until one child is left. After that, a tap does nothing.
- The hand goes from each child who is in to the nearest other, and only a skip passes one over.
- Each completed rhyme removes exactly one child, the one who had its last syllable.
- A child who is out never rejoins that count, or sings in one of its later verses.
- If the next syllable lands on the suggested child and every tap is Forward, the favorite is left
  last. That holds at any moment, so it holds after any skip or reversal. There's a suggestion
  exactly when the favorite is still in.
- Changing a name, a note or the favorite leaves the count as it was, and no child can be added or
  removed while it's under way.

The proofs are about the rules' code, in which a child is a seat and a rhyme is a number of
syllables. The rest is only tested: splitting a rhyme into syllables, that the controls call those
rules, what the page draws and says, the crowns on the keys, which notes it asks to be sung and
held, the tempo, saving and links. The tests check that Chromium accepts the synth's calls, but
don't listen to it. Its pitches and levels were measured once by hand.

## Where the brief was silent

- All three keys are taps, so each sings a syllable.
- A reversal lasts until the next one, even into later verses. "Plain forward counting" means
  tapping only Forward, whichever way the hand is going.
- In the middle of a rhyme, the suggested start is where the *next* syllable has to land. Moving the
  hand there isn't a tap, and uses no syllable.
- The chord is silent while the tab is hidden. At the end it fades, and the last child sings alone.
- A new rhyme or a change of who is in the ring starts a new count, as **Start over** does.
- Changes to a ring that came in a link stay in the address, and don't replace your own.

## The code

It's all in site/src, where a file's tests and styles have the same name as it does.

| Files | What they have |
|-|-|
| count, forecast | The rules of counting out, and the suggested start |
| rhyme, notes, game | Syllables, pitches, and the ring of children |
| play, saving, autoplay | The page's state |
| sound, choir, synth, voice | What's heard, the port that it goes through, Web Audio, and vowels |
| stage, figure, scenery, layout | The picture |
| app, keys, lyrics, rhyme_editor, favorite, words, ring_editor, piano, song | The rest of the page |

It uses Stet's look, icons, dialog, toasts and shortcuts. It leaves out extra/undo, since undoing a
tap would bring back a child who is out; extra/sortable, since the children stand in a drawn ring
and not in a list; and tooltips, since the keys say what they do on their faces.
