# Gardener of Two Centuries

One village appears twice, in 1927 and in 2027, with both clocks running. From Monday to Friday,
fifteen people in the present ask for things that take a century to make. You plant, prune, dig and
move stones in the past, and a ripple carries each deed through a hundred years of growth, shade,
jays and windfall. The easy answer to one wish often erases another. Each evening's ledger lists
both. There are a hundred villages, and in each all fifteen can be granted without erasing any.

It's written in Stet.

    stet run --watch    # serves it at http://127.0.0.1:8080, and needs Node 22.15 or later
    stet test           # runs the tests
    stet prove          # proves the claims
    stet release        # writes the site to site/dist

## Playing

Choose a tool (keys 1 to 9), and click a plot in 1927. With a finger, tap once to aim and again to
act. With the keyboard, Tab to the village and use the arrows and Enter. If the mouse has taken the
mark elsewhere, Enter first brings it back. The slider shows any year in between, and its pins mark
what happened. The Almanac has the laws of trees and water.

- A minute passes each second, from 08:00 to 20:00, and a deed takes an hour. A tab doesn't move the
  clocks while it's paused, hidden or showing the Almanac. You can garden while paused.
- A pause belongs to the tab. So a reload resumes the clocks, and a second window that's in sight
  keeps them running in both, even behind the Almanac.
- The board is dimmed until a ripple arrives, and it and the score may lag by that one deed.
- A deed gets one notice for all that it erased, which names it and each person, and one for all that
  it granted or restored. The board and the ledger give each person's own reason. In the evening
  there are no notices, since the ledger has it all.
- The board names the deed that erased a favor. Its reasons are what the thing had just before that
  deed and lacks now, and go unsaid only while naming the deed tells it all. A ledger keeps the reasons
  of that moment.
- The plots stay where they are all week, unless you resize or scroll.
- Pointing at a request, tapping it or focusing it picks out its plots in both centuries.
- In a window of at least 320 by 280, a ledger's entries or the old gardener's way can be scrolled into
  half of its height, and every button reached. In a small one, the heading scrolls away with them.
- A wish is granted if the thing exists at any time from the asking to the deadline, so planting
  ahead counts, and so does a deed that's begun in the last minute. After that, the person gives up.
- An erased favor has no deadline, and can be restored on any day.
- A slip can be struck from the journal until dusk. After that, mend it with another deed, or live
  the day again from its evening.
- The years stay 1927 and 2027 all week, so only a deed can change the present.
- A poplar leaves no log if it hits a building or the bench, or falls out of the village. The journal,
  its pin and its label in the later view say so, and why.
- A log is across the brook only with running water under its middle and none under its end. The
  Almanac has both laws, and a log's hint rules out a far bank that has a building or water.
- A log blocks only its root's plot, so an oak can sprout through the rest of it.
- A jay's oak counts the year of its sprouting. So it rots after 19 years in wet ground, where a
  planted one takes the Almanac's 20.

## Striking a deed

- Until dusk, each of today's deeds has "Strike out" on its line in the journal, in every village.
  It asks first, naming the deed and its time, and the clocks run on behind the question.
- If a later deed couldn't have been done without it, as when its tree was then pruned, the strike is
  refused at once. A message names the later deed, which can be struck first.
- On a yes, the week is just what it would be had the gardener rested through that hour. So the hour
  isn't given back, the other deeds keep their order and times, and no earlier day changes. Striking
  takes no time, and there's no limit on it.
- Both centuries show the result at once. In the tab that struck, the later view goes to 2027, a
  stone in hand is put back, and one notice says what was struck.
- No tab announces what a strike granted, restored or erased, or who gave up because of it. If it
  cuts a ripple short, that deed's news is left to the board too. Every tab's board and score show how
  things stand, even if it was hidden during a ripple.
- A yes is judged by the week as it is by then. Nothing changes, and a message says why, if dusk has
  fallen, a later deed needs this one, or another tab has left the village, begun another day or
  removed the deed.

## The villages

- They're numbered 1 to 100, and newcomers start in village 1. A number always gives the same land
  and wishes, and no two share either. The brook always runs from E1 to F9, and the laws, tools and
  hours are the same everywhere.
- Each has fifteen wishes, three a day, from fifteen people, for at least ten kinds of thing. A wish
  has one to six plots and at least seven hours, and isn't met in the untouched village. At least
  eight overlap or touch an earlier wish's plots. No plea or hint names a wrong place or time.
- The button with the village's number goes to any other, and Friday's ledger offers the next, which
  after 100 is 1. Both ask first, and begin a new week. So does choosing the village that you're in.
  Anything but a whole number from 1 to 100 is refused with a message.
- "Start over", "Play again" and living a day again stay in the same village.
- On Friday evening, and no sooner, the ledger offers the old gardener's way. Played as listed, it has
  no refused deed, grants all fifteen wishes in time, and erases none. No deed in it comes before its
  wish is asked, and reading it changes nothing.

## Saves

- The week is saved in the browser with its village, and is checked against that village's land. A
  save that names no village is in village 1.
- Tabs share the week, and follow each other from village to village, which announces no grants or
  erasures. A deed that was aimed in one village never falls in another. Resting, sleeping and living
  a day again do nothing if another tab has changed the week since they were chosen.
- A save that's damaged, or that couldn't have been played, gives a new week in village 1 and a
  notice, and is put aside under the key "week.unread".

## The rules that it keeps

These are proved for every village, so long as the code doesn't panic or hang. The proofs cover the
week and what's worked out from it. Drawing it, announcing it and saving it are only tested, and
"Known limits" says how a deed can be lost. The claims are in site/src/rules, except for a few in
words/story.stet, words/strikes.stet and app.stet.

1. **The present is recomputed from the ordered list of deeds.** Every present that a wish is judged
   by is the untouched village, with each deed until then done once and in order, and then a hundred
   years of growth. So the same number and the same list give the same present. A deed does what it
   says to its own plots, and changes nothing else in 1927 but the water.
2. **A request is met only while the thing exists.** It stands as granted exactly when it was
   answered in time and the thing is on one of its plots now. Someone who hasn't been answered waits
   from the asking until the deadline, and then gives up.
3. **Every erased favor names the deed that undid it.** A favor stands as erased exactly when it was
   granted and the thing is gone. The thing existed just before the deed that's named, and hasn't
   since. A deed is said to have erased a favor exactly when the thing vanished with that deed, and
   likewise for granting a wish and restoring a favor.
4. **The board and the ledger tell all.** The list of requests has everyone who has asked, each
   standing as above. An evening's ledger has each of that day's grants, erasures, restorations and
   missed deadlines, once and in order of time, and nothing else.
5. **An erased favor has real reasons.** They're exactly what the thing had just before the deed that's
   named and lacks now, on every plot where it stood: its stone, its grass, its sun, its water, a dry
   bank or its trees. There's always at least one. Each gets its sentence, and nothing else does. They
   go unsaid only while all that it lacks is a stone that the deed carried off, a tree that it felled
   where none now stands in 1927, or a tree that it pruned. What the sentences say, including what
   became of a lost tree, is only tested. So is the choice of "now", which for the board is after the
   last deed that it has heard of, and for a ledger is just after the erasure.
6. **A week holds only deeds that could have been done.** Each was allowed on its village's land after
   those before it, and had its hour or the rest of its day. A deed is refused exactly when it was
   aimed in another village, it's dark or its plots don't suit it. Acting adds just that deed to the
   end, or changes nothing if it's refused. Waiting and sleeping change no deed and skip no evening,
   and living a day again keeps just the deeds of the days before. None of those changes the village.
   Living a day again, starting over and going to a village happen only after a yes in a dialog. That
   the dialog asks the right question is only tested.
7. **A village has fifteen wishes, from fifteen people.** No deed in the old gardener's way comes
   before the wish that it's listed for, and the way can't be had before Friday evening. That it wins
   the village is only tested.
8. **A strike takes out just the deed that was asked about.** It's made exactly when the deed is in the
   week, was chosen in its village, is today's, dusk hasn't fallen, and every other deed is still
   allowed without it. The others keep their order and times, the clock and the village stay, and a
   refusal changes nothing. Earlier days keep their deeds, and their ledgers keep their entries. It
   happens only after a yes to a question that has that deed's description and time in it.

The claims have their own definitions of "exists" (`Need.exists`), "in time" (`History.was_seen`) and
"allowed" (`Action.is_allowed`), and the code is proved to agree with them. Keep those apart from it.
They still share a few small helpers with the code, which are only tested: finding a spot's plot, a
tree's height, and the day that a time falls in. What rules 6 and 8 say about a yes assumes that a
browser behaves as Stet's model of it does.

These are checked as the page runs:

- A save is checked against rule 6 whenever it's read. So a change to the land, or to what's allowed,
  can make old saves unreadable, and a change to the laws can give a village other wishes. To warn of
  that, rules/old_saves.tests keeps a real save, village 1's map and a hash of all hundred villages.
- A history's deeds are in order of time, a deed that's asked about is in the list, and a village has
  81 plots.

These are only tested:

- That a village can be won. The old gardener's way is played in each of the hundred, and is read off
  the page and played there in villages 1, 2, 37 and 100.
- The rest of what "The villages" says about land and wishes, in each of the hundred. Outside village
  1, pleas are searched for buildings and for words of time, and each answer is compared with its hint.
- That each bank that a log's hint allows grants the wish, in each of the hundred, if the old gardener's
  way has been followed until then. The exceptions are in "Known limits".
  Also that a fall is said to have
  left no log just when it didn't, and with a true cause.
- What a year of growth does, and that it never panics. In random gardens, each year's events are
  compared with what changed. It's proved that a tree's ailment is real, and that it has one whenever
  its soil or light is wrong.
- Where the water goes, which is compared with a slow, plain model.
- Whether a lost tree died, lived on, sprouted late or never did. That's compared with a witness who
  looks at the village every year.
- That each reason is true of the two pictures, whatever is done after the erasure, and that a pruned
  tree's end is told unless it came with the pruning. A witness reads the sentences after random deeds
  beside each favor in six villages.
- The count of erasures in Friday's verdict. It, the board and the ledger are compared with another
  witness, over 25 whole weeks of mischief in village 1, and at least one in each of the others.
- That a strike leaves the very week that a rest would have. In each of the hundred, it's compared
  with a week that's played again without the deed. Rules 1 to 4 then give the same present, board
  and ledgers.
- Which reason a refused strike gives, that the page passes the village where the deed was chosen,
  and that no tab announces what a strike changed.
- The hours of each day, how news is gathered into notices, and the wording of every sentence.
- That a tab moves the clock of no week but the one that it shows, that the board lags by one deed at
  most, that a deed is aimed in the village that's shown, and that it falls only on the marked plot.
- That the plots never move, which is measured through a week at 46 widths from 320 to 1920, and in
  four scrolled windows. That a ledger can be read and its buttons reached, in 26 shapes of window.
- That starting over stays in the same village, and that the ledger asks for the way at the real time.
- All else that the page draws and does, including a perfect week played from start to finish.

## Known limits

- Stet's pages are experimental, and the game has been tried only in Chromium.
- The week is kept in the browser's plain storage. A browser that's killed can lose its last minute of
  play, and if two windows save within a few milliseconds, one's deed can be lost.
- A yes to "Start over" wipes whichever week is saved by then, even another tab's in another village.
- A strike knows a deed by its village, its time and what was done. So if another tab starts over and
  does the very same deed, the yes strikes that one.
- A deed that's begun at 19:00 or later can't be struck, since it brings dusk.
- Living a day again can announce an older erasure as news.
- A notice can cover the masthead's buttons for a few seconds, including "Pause" on a phone.
- To keep the plots still, the page always runs on for a window's height below the pictures, even
  where it's blank.
- In villages 64, 73, 87 and 100, one bank that a log's hint allows gives no log, because an old poplar
  crushes the sapling. The journal says so.

## The code

Under site/src, rules/ has the game, with no vars or views, and words/ turns it into sentences.
state/ has the vars, scene/ draws a village, and panels/ has the parts of the page.

Village 1 is written by hand. rules/survey.stet lays out the others' land from their numbers, as the
site is built. rules/devise.stet makes up their wishes on arrival, by finding deeds that harm no
earlier favor and then having someone wish for the result. Timed by hand in Chromium, arriving takes
about 0.1 s, and 0.4 s in village 70, which is the slowest. A strike in the longest week takes 0.35 s,
where a deed takes 0.3 s.

It uses Stet's look, icons, dialog, toasts, tooltips and shortcuts. These parts were left out:

- **extra/undo,** since it goes back to an earlier version of the whole week. A strike takes out any
  one of today's deeds, keeps the later ones, and leaves the clock alone.
- **extra/data_table,** since the journal, the ledger and the old gardener's way are sentences in a
  fixed order, with nothing to sort or filter.
- **extra/panes and widgets/tabs,** since the two centuries have to be seen together, at one size.
- **extra/zoomable,** since its double click and arrow keys are how a plot is chosen here.
- **widgets/list_keys,** since it moves along one axis, and the plots have two.
