# Gardener of Two Centuries

One village appears twice, in 1927 and in 2027, with both clocks running. From Monday to Friday,
fifteen people in the present ask for things that take a century to make. You plant, prune, dig and
move stones in the past, and a ripple carries each deed through a hundred years of growth, shade,
jays and windfall. The easy answer to one wish often erases another. Each evening's ledger lists
both. All fifteen can be granted without erasing any.

It's written in Stet, whose pages are experimental. It has been tried only in Chromium.

    stet run --watch    # serves it at http://127.0.0.1:8080, and needs Node 22.15 or later
    stet test           # runs the tests
    stet prove          # proves the claims
    stet release        # writes the site to site/dist

## Questions for the owner

SPEC.md doesn't settle these, so each says what the page does today.

1. **May the board lag during a ripple?** For about three seconds it's dimmed, and it and the score
   still show a favor that the latest deed has erased. The other choice gives the outcome away before
   the ripple arrives.
2. **Should a pause belong to the week?** It belongs to the tab. So a reload resumes the clocks, and
   a second window that's in sight keeps them running in both, even behind the Almanac.
3. **Should a log block what's under it?** It doesn't, so an acorn at B4 has a daughter that sprouts
   through the old poplar's log at B6.
4. **Should the year of sprouting count against a jay's oak?** It does, so it rots after 19 years in
   wet ground, where a planted one takes the Almanac's 20. A change to this law or the last could
   change the present of a saved week.
5. **Is the browser's plain storage safe enough?** A browser that's killed can lose its last minute
   of play, and if two windows save within a few milliseconds, one's deed can be lost.

## Playing

Choose a tool (keys 1 to 9), and click a plot in 1927. With a finger, tap once to aim and again to
act. With the keyboard, Tab to the village and use the arrows and Enter. If the mouse has taken the
mark elsewhere, Enter first brings it back. The slider shows any year in between, and its pins mark
what happened. The Almanac has the laws of trees and water.

- A minute passes each second, from 08:00 to 20:00, and a deed takes an hour. A tab doesn't move the
  clocks while it's paused, hidden or showing the Almanac. You can garden while paused.
- A wish is granted if the thing exists at any time from the asking to the deadline, so planting
  ahead counts, and so does a deed that's begun in the last minute. After that, the person gives up.
- An erased favor has no deadline, and can be restored on any day.
- There's no undo. Mend a mistake with another deed, or live the day again from its evening.
- The years stay 1927 and 2027 all week, so only a deed can change the present.
- The week is saved in the browser, and shared by its tabs. Resting, sleeping and living a day again
  do nothing if another tab has changed the week since they were chosen.
- A save that's damaged, or that couldn't have been played, gives a new week and a notice, and is put
  aside under the key "week.unread".

## The rules that it keeps

These are proved, for calls that return. The claims are in site/src/rules, but for those in
words/story.stet and app.stet.

1. **The present is recomputed from the ordered list of deeds.** Every present that a wish is judged
   by is the untouched village, with each deed until then done once and in order, and then a hundred
   years of growth. So the same list gives the same village. A deed does what it says to its own
   plots, and changes nothing else in 1927 but the water.
2. **A request is met only while the thing exists.** It stands as granted exactly when it was
   answered in time and the thing is on one of its plots now. Someone who hasn't been answered waits
   from the asking until the deadline, and then gives up.
3. **Every erased favor names the deed that undid it.** A favor stands as erased exactly when it was
   granted and the thing is gone. The thing existed just before the deed that's named, and hasn't
   since. A deed is said to have erased a favor exactly when the thing vanished with that deed, and
   likewise for granting a wish and restoring a favor.
4. **The board and the ledger tell all.** The list of requests has everyone who has asked, each
   standing as above. An evening's ledger has each of that day's grants, erasures, restorations and
   missed deadlines, once and in order of time, and nothing else.
5. **An erased favor has real reasons.** They're exactly what the thing needed and has lost, on every
   plot where it stood: its stone, its sun, its water, a dry bank or its trees. There's always at
   least one. Each gets its sentence, and nothing else does. They go unsaid only if the deed felled or
   pruned the thing's own tree, or carried off its own stone. What the sentences say, including what
   became of a lost tree, is only tested.
6. **A week holds only deeds that could have been done.** Each was allowed after those before it, and
   had its hour or the rest of its day. A deed is refused exactly when it's dark or its plots don't
   suit it. Acting adds just that deed to the end, or changes nothing if it's refused. Waiting and
   sleeping change no deed and skip no evening, and living a day again keeps just the deeds of the
   days before. That, and starting over, happen only after a yes in a dialog, if pages behave as
   Stet's model of them says.

The claims have their own definitions of "exists" (`Need.exists`), "in time" (`History.was_seen`) and
"allowed" (`Action.is_allowed`), and the code is proved to agree with them. Keep those apart from it.
They still share a few small helpers with the code, which are only tested: finding a spot's plot, a
tree's height, and the day that a time falls in. And rule 6 would take a yes to any question, so
that the right one is asked is only tested.

These are checked as the page runs:

- A save is checked against rule 6 whenever it's read. So a change to the map, or to what's allowed,
  can make old saves unreadable. rules/old_saves.tests keeps a real save and the map, to warn of that.
- A history's deeds are in order of time, a deed that's asked about is in the list, and a village has
  81 plots.

These are only tested:

- What a year of growth does, and that it never panics. In random gardens, each year's events are
  compared with what changed. It's proved that a tree's ailment is real, and that it has one whenever
  its soil or light is wrong.
- Where the water goes, which is compared with a slow, plain model.
- Whether a lost tree died, lived on, sprouted late or never did. That's compared with a witness who
  looks at the village every year.
- The count of erasures in Friday's verdict. It, the board and the ledger are compared with another
  witness, over 25 whole weeks of mischief.
- The map, the wishes, the hours of each day, and the wording of every sentence.
- That a tab moves the clock of no week but the one that it shows, that the board lags by one deed at
  most, and that a deed falls only on the plot that's marked.
- All else that the page draws and does, including a perfect week played from start to finish.

## The code

Under site/src, rules/ has the game, with no vars or views, and words/ turns it into sentences.
state/ has the vars, scene/ draws a village, and panels/ has the parts of the page.

It uses Stet's look, icons, dialog, toasts, tooltips and shortcuts. These parts were left out:

- **extra/undo,** since an accident that could be taken back would never reach the ledger.
- **extra/data_table,** since the journal and the ledger are sentences in a fixed order, not columns.
- **extra/panes and widgets/tabs,** since the two centuries have to be seen together, at one size.
- **extra/zoomable,** since its double click and arrow keys are how a plot is chosen here.
- **widgets/list_keys,** since it moves along one axis, and the plots have two.
