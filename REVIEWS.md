# Reviews

## 2027-01-08, of b1ba0af

I read all of the code, and played the built page in Chromium. I found two bugs. Neither changes the
saved week.

### Bugs, worst first

**1. The board goes on giving a reason for an erased favor after it has stopped being true.**

- **Input.** In village 1, paused, from Tuesday at 13:00, move the stone from D7 to C1, which grants
  Mr. Finch's wish. Plant a willow at D2, which erases it. Plant an acorn at B2. Then try to mend
  the favor by felling D2.
- **The right answer.** The board still names the planting at 14:00, but says nothing false about
  the village. README.md's rule 5 called the reasons "exactly what the thing needed and has lost",
  and they're all that the board offers for mending a favor. The oak at B2 is what shades the stone
  now, and felling it restores the favor.
- **What it did.** "Erased on Tuesday at 14:00, when you planted a willow at D2. The tree at D2 now
  shades C1." D2 is bare grass, and nothing blames B2. A reload shows the same.
- **With water too.** From Monday at 12:00, plant a poplar at E7, move the stone from H9 to E2, prune
  E7, and move the stone back. Tom's notice says "The water no longer reaches F7", while both
  pictures label that plot "F7 · running water".

**2. A strike makes another tab announce a restoration that never happened.**

- **Input.** Open a new week in village 1 in two tabs of one window, both paused. In the first, plant
  an acorn at A4, let the ripple arrive, and fell A4. Switch to the second tab a second later, before
  that ripple arrives. There, plant an apple pip at C8, wait 12 seconds, and strike the pip. Go
  straight back to the first tab.
- **The right answer.** The strike brings no notice to the first tab. The ticket says that it
  announces no restorations or erasures "in this tab or in one that follows it", and so does
  README.md. Edith's favor has been erased since 09:00, and the pip has nothing to do with it.
- **What it did.** At the strike, the first tab announced "Edith has shade again.", and its score went
  from 0 to 1. On my return that notice was still up, beside a new "Edith’s favor was erased when you
  felled the tree at A4.", and the score was 0 again. Without the strike, neither notice showed.

### For the owner to decide

README.md names or implies each of these, and I saw each happen.

- **A second window that's in sight can silently undo a deed.** Nobody has to touch it, since its
  clock saves every second. With two windows running, 2 deeds in 240 were lost, both late in a long
  week. In the one that I traced, the other window's clock saved 1 ms after the deed.
- **A killed browser loses recent deeds, with no notice.** Two deeds that were 10 and 20 seconds old
  were gone when it was opened again.
- **A slip at 19:00 or later can never be struck,** since the deed itself brings dusk. Felling the old
  oak at I5 at 19:00 goes straight to the ledger, and the only cure is to live the whole day again.
- **A yes to "Start over" wipes whichever week is saved by then.** I asked in village 1, went to
  village 2 in another tab and planted there, and then said yes. Village 2's week was lost.
- **A yes to a strike can reach a new week.** While the question was open, another tab started over
  and planted the same acorn at the same time. The yes struck that one.

### Tried, with nothing wrong

- Three days of random deeds in each of villages 1, 2, 37, 70 and 100, with 55 strikes and 10 refused
  ones. Each strike took out just its deed, and a refusal changed nothing. The board, the journal and
  both pictures were then the same as after a reload.
- A yes after dusk, keys pressed behind the question, and double clicks on "Cancel" and "Close". At
  eight window sizes, "Strike it out" didn't open under the button that asked for it.
- Fourteen damaged or impossible saves, each of which was put aside with a notice. With storage full
  or blocked, the game goes on, and says that it couldn't save.
- A week of 58 deeds, which loads in 0.6 s and takes 0.2 s to strike from. With the processor slowed
  six times, that's 2.7 s and 0.9 s.
