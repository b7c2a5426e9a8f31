# Reviews

## 2027-01-09, of 991a161

I read the code and its claims, and drove the built page in Chromium by keys, mouse and touch, at widths
from 320 to 1280. I tried every hint of all twenty, with Undo, Restart and Check after it; double clicks
and taps; near misses; the sentences for real pairs that are near each other; side chains of 14 carbons
with up to 28 bonds; a run of Name it with random answers and reloads; two tabs; and storage that's full
or cut short. Hint and Name it kept their rules. There are three bugs.

### Bugs, worst first

**1. A double tap on No side chain can answer both boards, and save a mix-up that was never made.**

- Input: on a touch screen 390 by 800, with nothing saved, practice glycine, add a carbon and press Check.
  In Mix-ups, practice "Alanine and glycine". Tap glycine's board, and tap No side chain twice, either 0.45
  seconds apart on one spot, or 0.2 seconds apart with the second tap 25 pixels to the right.
- Right: glycine's board is checked and alanine's waits, as after a double click. README.md has No side
  chain answer only the active board, and a double click go to the board that it's meant for. Hint takes
  two taps 0.45 seconds apart as one press.
- Seen: the round ends with "That's glycine, not alanine. You've mixed these up 2 times." Alanine is saved
  as shaky, and the pair has a second mix-up. Only Start over takes that count back. Quick taps that
  were within 20 pixels of each other did count as one press.

**2. A wrong element whose own bond is wrong too isn't "one atom off", unless it's at a tip.**

- Input: practice histidine, and type `C C C D N C C R`, Left four times, and Enter twice. That's histidine
  with a carbon in place of its double-bonded nitrogen, and that atom's double bond left single.
- Right: "One atom off histidine." By README.md that covers an atom of the wrong element, and "That atom's
  own bonds may be wrong with it". A tip does get that: `C C N`, Left, `O` is "One atom off aspartate."
- Seen: "Not histidine, but one atom off lysine.", over pictures that ring just one atom of each. The
  ranking has lysine first and histidine at "5 of 6 atoms", in Free build too.
- Likewise, `C C C C D` for methionine gets "Not methionine, but one atom off leucine." And arginine with a
  nitrogen at its fork, which has no room for the double bond (`C C C N N N`, Left, `N`), gets "That isn't
  arginine." Nothing wrong is saved, since each is a miss either way.

**3. The welcome is printed twice, over a pair's headings and atoms.**

- Input: at 390 by 800, with no round of the Drill finished, misname leucine as isoleucine in Name it. Then
  press that pair's Practice in Mix-ups.
- Right: the question and the boards can be read, with nothing on top of them.
- Seen: each board has the whole welcome. It runs over "Leu · L" and "Ile · I", and its last line and
  arrow are on the alpha carbon. It says to press Show me, where the button is Show me both.

### For the owner to decide

README.md allows each of these, and I saw each happen.

- **A reload or Practice forgets that a hint was given.** Build serine once. Practice it, press Hint twice,
  practice it again and build it: "You know this one." Should help that's been seen still count?
- **Reading just the clue costs a known one its standing.** It goes back to Learning after a right answer.
  The report says only "Next time you'll get no help with it.", though Hint will still be there.
- **A reload drops a checked answer.** Cysteine, checked on serine's board of a pair, leaves no mix-up.
- **Saved progress that can't be read gives a fresh drill, with no word of why.** Its text is kept under
  "progress.unread", but the page doesn't offer it. Full storage does get a notice.

## 2027-01-09, of 24eea39

I looked where the review above didn't, in the released page in Chromium. I tried taps that land beside an
atom or drift; short and sideways screens with touch turned on; editing a bond after another; the keys after
dialogs, menus and disabled buttons, and with Caps Lock; held keys; two tabs on one Drill question; storage
that's blocked; the sentences and counts of marks for all 190 pairs; and crowded side chains of mixed
elements, which each took under 0.1 seconds to rank. I saw no right answer judged wrong, no lost progress and
no panic. There are four more bugs, all in building or in layout. Touch was emulated, not on a real phone.

### Bugs, worst first

**1. A tap at the edge of an atom grows a carbon, if the finger moves by a pixel or two.**

- Input: on a touch screen 390 by 800, with nothing saved, build `C S` for serine and `C` for alanine. In
  the pair, add O to serine's board and press Check. Then tap 21 pixels left of the middle of serine's
  carbon, with a finger of radius 12 that slides 2 pixels further left.
- Right: the carbon is picked and the board stays checked, as they do when the same tap doesn't slide.
  README.md says that picking an atom doesn't take a check back, and 2 pixels isn't a drag.
- Seen: the carbon grows another, so serine becomes threonine. "Checked" goes, and Show me the other turns
  back into Show me both. By README.md, Undo doesn't bring a check back.
- On one board, practice leucine, type `C C C`, and tap 30 pixels right of the second carbon. A slide of 1
  pixel grows a carbon. A slide of 5 grows it and doubles its bond too. A mouse grows one as well, if it's
  pressed at the rim of the atom's glow and moves 3 pixels outward.

**2. On a touch phone 390 wide, the row with Check cuts off the six buttons above it.**

- Input: open the page at 390 by 800 or 390 by 844, with touch turned on.
- Right: TICKET.md says "On a phone 390 wide no button is cut off, even in a pair." The same sizes with a
  mouse have 8 pixels to spare.
- Seen: the lowest 14 pixels of Double, Ring, Swap, Erase, Undo and Restart are hidden, which cuts through
  their names. At 390 by 664, a pair hides 34 of their 56 pixels. Scrolling shows them, but Next scrolls back.

**3. Double can undo a neighbor's double bond, in place of doubling the atom's own newest bond.**

- Input: on an empty board, type `C C C C`. Pick the second carbon and press Double, which doubles its bond
  to the third. Then pick the third carbon and press Double. The D key does the same.
- Right: the bond from the third to the fourth is doubled. The help says "Double its newest bond", and that's
  the one that Double takes if the first press is left out.
- Seen: the bond from the second to the third goes back to single, and nothing is doubled.

**4. On a phone that's turned sideways, the verdict on a wrong answer is off the screen.**

- Input: on a touch screen 844 by 390, with nothing saved, scroll down just far enough to see the tools. Tap
  Carbon, Sulfur and Check.
- Right: "That's cysteine, not serine." is in view, since it's the answer to Check.
- Seen: the report opens still scrolled down, with its headline wholly above the screen. Name it does the
  same after Show me.
- At that size a round also opens with the backbone and every tool out of view. A swipe on the board, which
  is most of the screen, doesn't scroll. One on the heading does.

### For the owner to decide

I saw each of these happen, and README.md allows it or doesn't say.

- **Check hands in a half-built neighbor, and can save a mix-up for it.** Build `C O` for cysteine, and
  practice that pair. Put one carbon on serine's board, click cysteine's, finish it and press Enter. Serine
  was never checked, but gets "That's alanine, not serine. Noted as a mix-up." Show me spares an unchecked
  board that. Should Check go to it first?
- **Someone who always reads the clue never gets past four amino acids.** Thirty right answers from a fresh
  start, each after one press of Hint, were all on serine, alanine, cysteine and valine.
- **A wrong ring can get a full score and no marks.** Seven carbons in a chain, for phenylalanine, rank as
  "7 of 7 atoms", and nothing is marked in either picture. And when a double bond is missing, the ones that
  are right get marked as mistakes.
- **A missing fork isn't "one atom off".** Arginine without the carbon between its nitrogens (`C C C N N`,
  Left, `N`) gets "That isn't arginine." README.md's "one too many or too few" can be read to cover it.
- **Enter stops checking after a click on the question or on Ask by,** though the letters still build. Nor
  does it go on from a Drill report after a click on its picture or ranking, as it does in Name it. The help
  says "Enter checks your answer, and then goes on to the next."
