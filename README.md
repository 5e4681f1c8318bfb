# Gardener of Two Centuries

One village appears twice, in 1927 and in 2027, with both clocks running. From Monday to Friday,
fifteen people in the present ask for things that take a century to make. You plant, prune, dig and
move stones in the past, and a ripple carries each deed through a hundred years of growth, shade,
jays and windfall. The easy answer to one wish often erases another. Each evening's ledger lists
both. All fifteen can be granted without erasing any.

It's written in Stet, whose pages are experimental. It has been tried only in Chromium.

    stet run --watch    # serves it at http://127.0.0.1:8080, and needs Node 22.15 or later
    stet test           # runs the tests
    stet prove          # proves the claims
    stet release        # writes the site to site/dist

## Playing

Choose a tool (keys 1 to 9), and click a plot in 1927. With a finger, tap once to aim and again to
act. With the keyboard, Tab to the village and use the arrows and Enter. The slider shows any year in
between, and its pins mark what happened. The Almanac has the laws of trees and water.

- A minute passes each second, from 08:00 to 20:00, and a deed takes an hour. A tab's clocks stop
  while it's paused, hidden or showing the Almanac. You can garden while paused.
- A wish is granted if the thing exists at any time from the asking to the deadline, so planting
  ahead counts, and so does a deed that's begun in the last minute. After that, the person gives up.
- An erased favor has no deadline, and can be restored on any day.
- There's no undo. Mend a mistake with another deed, or live the day again from its evening.
- The years stay 1927 and 2027 all week, so only a deed can change the present.
- The week is saved in the browser, and shared by its tabs.

## The rules that it keeps

These are proved, in site/src/rules/history.stet and week.stet, for calls that return. That the
simulation never panics is only tested.

1. **The present is recomputed from the ordered list of deeds.** Every present that a wish is judged
   by equals a replay of the deeds done until then, so the same list gives the same village. Acting
   adds just that deed to the end, or changes nothing if it's refused. Waiting and sleeping change no
   deed, and living a day again keeps the deeds of the days before.
2. **A request is met only while the thing exists.** It stands as granted exactly when it was
   answered in time and the thing is in the present now. Nobody gives up before their deadline, or
   after getting their wish.
3. **Every erased favor names the deed that undid it.** A favor stands as erased exactly when it was
   granted and the thing is gone. The thing existed just before the deed that's named, and hasn't
   since. A deed is said to have erased a favor exactly when the thing vanished with that deed.

The proofs take the simulation, and the meanings of "exists" and "in time", as given. These are only
tested:

- How trees grow and water flows, which deeds are refused, and what counts as shade, a bridge and so on.
- Which deeds came before a deadline.
- Putting the board and the ledger together. They're compared with a slow, plain witness over 25
  whole weeks of mischief.
- The sentence that says *how* a deed undid a favor.
- All that the page draws and does, including a perfect week played from start to finish. During a
  ripple, which takes about three seconds, the board is dimmed, and it and the score still show the
  present from before the deed.

## The code

Under site/src, rules/ has the game, with no vars or views, and words/ turns it into sentences.
state/ has the vars, scene/ draws a village, and panels/ has the parts of the page.

It uses Stet's look, icons, dialog, toasts, tooltips and shortcuts. These parts were left out:

- **extra/undo,** since an accident that could be taken back would never reach the ledger.
- **extra/data_table,** since the journal and the ledger are sentences in a fixed order, not columns.
- **extra/panes and widgets/tabs,** since the two centuries have to be seen together, at one size.
- **extra/zoomable,** since its double click and arrow keys are how a plot is chosen here.
- **widgets/list_keys,** since it moves along one axis, and the plots have two.
