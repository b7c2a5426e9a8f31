# Reviews

## 2027-01-09, of 991a161

I read the code and its claims, and drove the built page in Chromium by keys, mouse and touch, at widths
from 320 to 1280. I tried every hint of all twenty, with Undo, Restart and Check after it; double clicks
and taps; near misses; the sentences for real pairs that are near each other; side chains of 14 carbons
with up to 28 bonds; a run of Name it with random answers and reloads; two tabs; and storage that's full
or cut short. Hint and Name it kept their rules. There are three bugs.

### Bugs, worst first

**1. A double tap on No side chain can answer both boards, and save a mix-up that was never made.**

- Input: on a touch screen 390 by 800, with nothing saved, practice glycine, add a carbon and press Check.
  In Mix-ups, practice "Alanine and glycine". Tap glycine's board, and tap No side chain twice, either 0.45
  seconds apart on one spot, or 0.2 seconds apart with the second tap 25 pixels to the right.
- Right: glycine's board is checked and alanine's waits, as after a double click. README.md has No side
  chain answer only the active board, and a double click go to the board that it's meant for. Hint takes
  two taps 0.45 seconds apart as one press.
- Seen: the round ends with "That's glycine, not alanine. You've mixed these up 2 times." Alanine is saved
  as shaky, and the pair has a second mix-up. Only Start over takes that count back. Quick taps that
  were within 20 pixels of each other did count as one press.

**2. A wrong element whose own bond is wrong too isn't "one atom off", unless it's at a tip.**

- Input: practice histidine, and type `C C C D N C C R`, Left four times, and Enter twice. That's histidine
  with a carbon in place of its double-bonded nitrogen, and that atom's double bond left single.
- Right: "One atom off histidine." By README.md that covers an atom of the wrong element, and "That atom's
  own bonds may be wrong with it". A tip does get that: `C C N`, Left, `O` is "One atom off aspartate."
- Seen: "Not histidine, but one atom off lysine.", over pictures that ring just one atom of each. The
  ranking has lysine first and histidine at "5 of 6 atoms", in Free build too.
- Likewise, `C C C C D` for methionine gets "Not methionine, but one atom off leucine." And arginine with a
  nitrogen at its fork, which has no room for the double bond (`C C C N N N`, Left, `N`), gets "That isn't
  arginine." Nothing wrong is saved, since each is a miss either way.

**3. The welcome is printed twice, over a pair's headings and atoms.**

- Input: at 390 by 800, with no round of the Drill finished, misname leucine as isoleucine in Name it. Then
  press that pair's Practice in Mix-ups.
- Right: the question and the boards can be read, with nothing on top of them.
- Seen: each board has the whole welcome. It runs over "Leu · L" and "Ile · I", and its last line and
  arrow are on the alpha carbon. It says to press Show me, where the button is Show me both.

### For the owner to decide

README.md allows each of these, and I saw each happen.

- **A reload or Practice forgets that a hint was given.** Build serine once. Practice it, press Hint twice,
  practice it again and build it: "You know this one." Should help that's been seen still count?
- **Reading just the clue costs a known one its standing.** It goes back to Learning after a right answer.
  The report says only "Next time you'll get no help with it.", though Hint will still be there.
- **A reload drops a checked answer.** Cysteine, checked on serine's board of a pair, leaves no mix-up.
- **Saved progress that can't be read gives a fresh drill, with no word of why.** Its text is kept under
  "progress.unread", but the page doesn't offer it. Full storage does get a notice.
