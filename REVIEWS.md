# Reviews

## 2027-01-08, of b1ba0af

I read all of the code, and played the built page in Chromium. I found two bugs. Neither changes the
saved week.

### Bugs, worst first

**1. The board goes on giving a reason for an erased favor after it has stopped being true.**

- **Input.** In village 1, paused, from Tuesday at 13:00, move the stone from D7 to C1, which grants
  Mr. Finch's wish. Plant a willow at D2, which erases it. Plant an acorn at B2. Then try to mend
  the favor by felling D2.
- **The right answer.** The board still names the planting at 14:00, but says nothing false about
  the village. README.md's rule 5 called the reasons "exactly what the thing needed and has lost",
  and they're all that the board offers for mending a favor. The oak at B2 is what shades the stone
  now, and felling it restores the favor.
- **What it did.** "Erased on Tuesday at 14:00, when you planted a willow at D2. The tree at D2 now
  shades C1." D2 is bare grass, and nothing blames B2. A reload shows the same.
- **With water too.** From Monday at 12:00, plant a poplar at E7, move the stone from H9 to E2, prune
  E7, and move the stone back. Tom's notice says "The water no longer reaches F7", while both
  pictures label that plot "F7 · running water".

**2. A strike makes another tab announce a restoration that never happened.**

- **Input.** Open a new week in village 1 in two tabs of one window, both paused. In the first, plant
  an acorn at A4, let the ripple arrive, and fell A4. Switch to the second tab a second later, before
  that ripple arrives. There, plant an apple pip at C8, wait 12 seconds, and strike the pip. Go
  straight back to the first tab.
- **The right answer.** The strike brings no notice to the first tab. The ticket says that it
  announces no restorations or erasures "in this tab or in one that follows it", and so does
  README.md. Edith's favor has been erased since 09:00, and the pip has nothing to do with it.
- **What it did.** At the strike, the first tab announced "Edith has shade again.", and its score went
  from 0 to 1. On my return that notice was still up, beside a new "Edith’s favor was erased when you
  felled the tree at A4.", and the score was 0 again. Without the strike, neither notice showed.

### For the owner to decide

README.md names or implies each of these, and I saw each happen.

- **A second window that's in sight can silently undo a deed.** Nobody has to touch it, since its
  clock saves every second. With two windows running, 2 deeds in 240 were lost, both late in a long
  week. In the one that I traced, the other window's clock saved 1 ms after the deed.
- **A killed browser loses recent deeds, with no notice.** Two deeds that were 10 and 20 seconds old
  were gone when it was opened again.
- **A slip at 19:00 or later can never be struck,** since the deed itself brings dusk. Felling the old
  oak at I5 at 19:00 goes straight to the ledger, and the only cure is to live the whole day again.
- **A yes to "Start over" wipes whichever week is saved by then.** I asked in village 1, went to
  village 2 in another tab and planted there, and then said yes. Village 2's week was lost.
- **A yes to a strike can reach a new week.** While the question was open, another tab started over
  and planted the same acorn at the same time. The yes struck that one.

### Tried, with nothing wrong

- Three days of random deeds in each of villages 1, 2, 37, 70 and 100, with 55 strikes and 10 refused
  ones. Each strike took out just its deed, and a refusal changed nothing. The board, the journal and
  both pictures were then the same as after a reload.
- A yes after dusk, keys pressed behind the question, and double clicks on "Cancel" and "Close". At
  eight window sizes, "Strike it out" didn't open under the button that asked for it.
- Fourteen damaged or impossible saves, each of which was put aside with a notice. With storage full
  or blocked, the game goes on, and says that it couldn't save.
- A week of 58 deeds, which loads in 0.6 s and takes 0.2 s to strike from. With the processor slowed
  six times, that's 2.7 s and 0.9 s.

## 2027-01-08, of 2f3e147

A second review, of what the first left: the other villages, the hints, window sizes and fingers. I
read the code, and played the built page in Chromium. I found three bugs, none of which loses a saved
week. The code hasn't changed since the first review, so its two are still open.

### Bugs, worst first

**1. Doing just what a log's hint says can leave no log, and nothing says why.**

- **Input.** Begin a week in village 33. Gus wants a log at C4–C6, and the hint is "Plant a poplar on
  the bank just upwind of a marked plot. It will fall in 2007." Plant a poplar at B5, by the middle one.
- **The right answer.** Gus gets his log, or the page tells the player why that bank won't do.
  README.md says that no hint names a wrong place, and that the Almanac has the laws of trees. The
  Almanac says only that a poplar falls downwind and crushes trees.
- **What it did.** The journal says "In 2007 the poplar at B5 blew down." In 2027, B5 is grass, there's
  no log, and Gus is still waiting. A trunk that hits a building, here the mill, is sawn up, but
  neither the page nor README.md gives that law. B4 and B6 do work.
- **How often.** Fifteen villages have such a bank when the wish is asked, if the old gardener's way
  has been followed until then. In 16, 27, 29, 32, 33, 35 and 61, it's on Monday.

**2. In a window 1024 pixels wide, the village jumps under the mouse, and a deed lands on another plot.**

- **Input.** In village 1, at 1024 by 768 with the clocks running, rest the mouse on C5 on Monday at
  11:57. Click just after 12:00, without moving it.
- **The right answer.** The acorn goes in at C5. The player didn't move, and a caller's coming is no
  reason for the plots to.
- **What it did.** As "Wait for a caller" became "Rest until evening", both pictures dropped 35 pixels,
  which is a whole plot. The mark went to B4, and the journal says "You planted an acorn at B4." A deed
  that passes noon does it too: I planted at B9 after 11:00, pressed 5 and clicked again to prune it,
  and the click fell on the school.
- **How often.** With this machine's fonts, at widths from 1012 to 1040, or 1024 to 1053 while paused.

**3. On a phone held sideways, Friday's ledger can hardly be read, and can lose its buttons.**

- **Input.** Reach Friday evening in a touch window of 844 by 340, and then in one of 740 by 280.
- **The right answer.** The ledger can be read, and its buttons reached. SPEC.md has each evening list
  the wishes granted and erased, and README.md has Friday's offer the way and the next village.
- **What it did.** At both sizes, the entries scroll in a slit 35 pixels high, which opens on the
  heading alone. So do the 709 pixels of the old gardener's way. At a height of 285 or less, "Live
  Friday again", "Look around", "Play again" and "Next village" are cut off altogether, and no swipe
  brings them into sight. A tap outside still closes the ledger. Monday's fits.

### For the owner to decide

- **A log's hint can also point to a bend, where the log doesn't count.** In village 40, on Monday at
  08:00, plant a poplar at E5 as Gus's hint says. The log lies over marked F5, with its end in the
  water, and he goes on waiting. The page gives that rule only once a favor is erased by it. Twelve
  more villages have such a bank.
- **On a phone, a notice covers "Pause" for five seconds while the clocks run.** At 390 by 750, a tap on
  "Pause" did nothing. The notice's × also overlaps "Wait for a caller", which doesn't ask first.
- **Living a day again announces an old erasure as news.** Plant and fell A4 on Monday, restore Edith's
  favor on Tuesday, and live Tuesday again. A notice says that her favor was erased by the felling.

### Tried, with nothing wrong

- The old gardener's way, read off the page and played there in all hundred villages. Each ended at 15
  of 15 with nothing erased, and the browser's askers and plots were the same as the tests' native code's.
- 440 random deeds beside standing favors, in 40 villages, which made 295 erasures. Each deed's notices
  named just the people whose standing changed, and the journal marked just those erasures. Living the
  day again brought back the morning's board and journal.
- Deeds begun a minute before a deadline, on it, and at 19:59. The clock's rate late in a won week.
- Double clicks on "Begin Tuesday", "Go back", "Back to Monday", "Strike it out" and "Rest until
  evening", and Enter held on "Wait for a caller" and "Live Monday again". At seven window sizes, no yes
  opened under "Go", "Start over", "Play again", "Next village" or "Live … again".
- Two damaged saves in a row, which were both kept, and a whole save put back. The Back button, after
  the save had changed. Odd village numbers, planting by keyboard alone, dark mode and forced colors.
