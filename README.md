# Gardener of Two Centuries

This is a puzzle game about pleasing one person without undoing what you did for another. It runs in
a browser, and shows one village twice, in 1927 and in 2027. From Monday to Friday, fifteen people in
2027 wish for things that take a century to make, such as shade for a bench or a log across the brook.
You answer them by planting, pruning, digging and moving stones in 1927.

Each thing that you do there is a *deed*, and a *ripple* carries it through a hundred years of growth,
shade, jays and windfall. A wish that you've granted is a *favor*, and the favor is *erased* if a later
deed takes the thing away. The easy answer to one wish often erases another, so the aim is to end the
week with all fifteen favors standing. There are a hundred villages to try that in.

## Grant your first wish

The game is written in Stet. With Stet and Node 22.15 or later, run this in the project's folder:

    stet run --watch

Then open http://127.0.0.1:8080. It's Monday at 08:00 in village 1.

1. Press "Pause", so that you can take your time.
2. Read the *board*, under the picture of 2027, which lists what people have asked for. It says
   "Edith: shade at B3", and her hint is to plant an acorn next to that plot.
3. The acorn is already in your hand. Move the mouse over the picture of 1927, to the left of the
   bench, until the label says "A4 · grass", and click. The *journal*, which lists your deeds, says
   "You planted an acorn at A4."
4. Watch the ripple for three seconds as the oak grows. A notice says "Edith has shade, and always
   did.", and the score is "1 of 15 wishes".

To see a favor erased, choose "Fell" and click A4 again. The board soon says "Erased on Monday at
09:00, when you felled the tree at A4." You can take that back with "Strike out" on its journal line.

The Almanac, at the top of the page, has the laws of trees and water. Each day ends with a *ledger* of
what you granted and erased. Friday's also offers the *old gardener's way*, which is a list of deeds
that wins the village.

## What is proved, and what is only tested

`stet prove` proves the rules that are marked **Proved** below, for every village and every list of
deeds, so long as the code doesn't panic or hang. In short, they promise that:

- The same deeds always give the same present.
- A wish stands as granted only while the thing really exists.
- An erased favor names the deed that undid it, and has real reasons.
- The board and the ledger leave nothing out, and make nothing up.
- A week holds only deeds that could have been done, and striking one out loses no other.

The proofs cover the week and what's worked out from it. A rule that isn't marked isn't proved, and
these are only tested, by `stet test`:

- That a village can be won. The old gardener's way is played in each of the hundred, and is read off
  the page and played there in four of them.
- The rest of what "The villages" says about land, wishes and hints, in each of the hundred.
- What a year of growth does, and that it never panics, where the water goes, and what became of a lost
  tree. Each is compared with a slow, plain model, or with a witness who looks at the village.
- That a strike leaves the very week that a rest would have. In each village, it's compared with a
  week that's played again without the deed.
- The hours of each day, the wording and truth of every sentence, and the count of erasures in Friday's
  verdict.
- All that the page draws, announces and saves. That includes which village and time it passes to the
  proved rules, and whether a dialog asks the right question.

The proofs also rely on a few small helpers that are only tested, which find a spot's plot, a tree's
height and the day that a time falls in. What they say about a yes in a dialog assumes that a browser
behaves as Stet's model of it does.

## The rules

### Deeds and the present

- Choose a tool, by a click or by the keys 1 to 9, and click a plot in 1927. With a finger, tap once to
  aim and again to act. With the keyboard, Tab to the village and use the arrows and Enter. A deed
  falls only on the marked plot, so if the mouse has taken the mark away, Enter first brings it back.
- **Proved.** A week holds only deeds that were allowed on its village's land after those before them,
  and each had an hour or the rest of its day. A deed is refused exactly when it was aimed in another
  village, it's dark or its plots don't suit it. Acting adds just that deed to the end of the list, or
  changes nothing if it's refused.
- **Proved.** A deed does what it says to its own plots, and changes nothing else in 1927 but the water.
- **Proved.** Every present that a wish is judged by is the untouched village, with each deed until then
  done once and in order, and then a hundred years of growth. So the same village and the same list
  give the same present, and only a deed can change it.
- The years stay 1927 and 2027 all week. The slider shows any year in between, and its pins mark what
  happened.

### Trees and logs

The Almanac has the laws, and these are their fine points.

- **Proved.** A tree's ailment is real, and it has one whenever its soil or light is wrong.
- A jay's oak counts the year of its sprouting. So it rots after 19 years in wet ground, where a planted
  one takes the Almanac's 20.
- A poplar leaves no log if it hits a building or the bench, or falls out of the village. The journal,
  its pin and its label in the later view say so, and why.
- A log is across the brook only with running water under its middle and none under its end. So a log's
  hint rules out a far bank that has a building or water. If the old gardener's way has been followed
  until then, each bank that the hint allows grants the wish, but for the four in "Known limits".
- A log blocks only its root's plot, so an oak can sprout through the rest of it.

### Time

- A minute passes each second, from 08:00 to 20:00. A tab doesn't move the clocks while it's paused,
  hidden or showing the Almanac. You can garden while paused.
- A pause belongs to the tab. So a reload resumes the clocks, and a second window that's in sight keeps
  them running in both, even behind the Almanac.
- **Proved.** Waiting and sleeping change no deed and skip no evening. Living a day again keeps just
  the deeds of the days before. None of those changes the village.
- **Proved.** Living a day again, starting over and going to a village happen only after a yes in a
  dialog.
- "Start over" and "Play again" stay in the same village.

### Wishes and favors

- **Proved.** A wish is answered in time if the thing exists at any moment from the asking to the
  deadline. So planting ahead counts, and so does a deed that's begun in the last minute. Someone who
  hasn't been answered waits until the deadline, and then gives up.
- **Proved.** A wish that was answered in time stands as granted exactly while the thing is on one of
  its plots, and otherwise as erased. So an erased favor can be restored on any day.
- **Proved.** An erased favor names the deed that undid it. The thing existed just before that deed,
  and hasn't since. A deed is said to have erased a favor exactly when the thing vanished with it, and
  likewise for granting a wish and restoring a favor.
- **Proved.** An erased favor's reasons are exactly what the thing had just before that deed and lacks
  now, on every plot where it stood: its stone, its grass, its sun, its water, a dry bank or its trees.
  There's always at least one. Each gets its sentence, and nothing else does. They go unsaid only while
  all that it lacks is a stone that the deed carried off, a tree that it felled where none now stands in
  1927, or a tree that it pruned.
- On the board, "now" is after the last deed that it has heard of. In a ledger, it's just after the
  erasure. Each reason is true of the two pictures at that moment, and a pruned tree's end is told
  unless it came with the pruning.

### The board, the notices and the ledger

- **Proved.** The list that the board draws has everyone who has asked, each standing as above. An
  evening's ledger has each of that day's grants, erasures, restorations and missed deadlines, once and
  in order of time, and nothing else.
- The board is dimmed until a ripple arrives, and it and the score may lag by that one deed.
- Pointing at a request, tapping it or focusing it picks out its plots in both centuries.
- A deed gets one notice for all that it erased, which names it and each person, and one for all that it
  granted or restored. The board and the ledger give each person's own reasons. In the evening there
  are no notices, since the ledger has it all.
- The plots stay where they are all week, unless you resize or scroll.
- In a window of at least 320 by 280, a ledger's entries or the old gardener's way can be scrolled into
  half of its height, and every button reached. In a small one, the heading scrolls away with them.

### Striking a deed

- Until dusk, each of today's deeds has "Strike out" on its line in the journal. After that, mend a slip
  with another deed, or live the day again from its evening. There's no limit on striking.
- **Proved.** A strike happens only after a yes to a question that has the deed's description and time
  in it.
- **Proved.** A strike is made exactly when the deed is in the week, was chosen in its village, is
  today's, dusk hasn't fallen, and every other deed is still allowed without it. A refusal changes
  nothing.
- A refusal gets a message that says why. If a later deed needs this one, as when its tree was then
  pruned, the message comes at once and names the later deed, which can be struck first. The clocks run on
  behind the question, and other tabs can act, so a yes is judged by the week as it is by then.
- **Proved.** A strike takes out just that deed. The others keep their order and times, and the clock
  and the village stay, so the hour isn't given back. Earlier days keep their deeds, and their ledgers
  keep their entries.
- The week is then just what it would be had the gardener rested through that hour, and both centuries
  show that at once. In the tab that struck, the later view goes to 2027, a stone in hand is put back,
  and one notice says what was struck.
- No tab announces what a strike granted, restored or erased, or who gave up because of it. If it cuts a
  ripple short, that deed's news is left to the board too. Every tab's board and score show how things
  stand, even if it was hidden during a ripple.

### The villages

- They're numbered 1 to 100, and newcomers start in village 1. A number always gives the same land and
  wishes, and no two share either. The brook always runs from E1 to F9, and the laws, tools and hours
  are the same everywhere.
- **Proved.** A village has fifteen wishes, from fifteen people.
- There are three wishes a day, for at least ten kinds of thing in the week. A wish has one to six plots
  and at least seven hours, and isn't met in the untouched village. At least eight overlap or touch an
  earlier wish's plots. No plea or hint names a wrong place or time.
- The button with the village's number goes to any other, and Friday's ledger offers the next, which
  after 100 is 1. Both begin a new week, and so does choosing the village that you're in. Anything but a
  whole number from 1 to 100 is refused with a message.
- **Proved.** The old gardener's way can be had on Friday evening, and no sooner. No deed in it comes
  before the wish that it's listed for.
- Played as listed, the way has no refused deed, grants all fifteen wishes in time, and erases none.
  Reading it changes nothing.

### Saves and tabs

- The week is saved in the browser with its village. A save that names no village is in village 1.
- As the page runs, each save that it reads is checked to be a week that could have been played on that
  village's land. One that's damaged or fails the check gives a new week in village 1 and a notice, and
  is put aside under the key "week.unread".
- Tabs share the week, and follow each other from village to village, which announces no grants or
  erasures. A deed is aimed in the village that its tab shows, so it never falls in another.
- A tab moves the clock of no week but the one that it shows. So resting, sleeping and living a day
  again do nothing if another tab has changed the week since they were chosen.

## Known limits

- Stet's pages are experimental, and the game has been tried only in Chromium.
- The week is kept in the browser's plain storage. A browser that's killed can lose its last minute of
  play, and if two windows save within a few milliseconds, one's deed can be lost.
- A yes to "Start over" wipes whichever week is saved by then, even another tab's in another village.
- A strike knows a deed by its village, its time and what was done. So if another tab starts over and
  does the very same deed, the yes strikes that one.
- A deed that's begun at 19:00 or later can't be struck, since it brings dusk.
- Living a day again can announce an older erasure as news.
- A notice can cover the masthead's buttons for a few seconds, including "Pause" on a phone.
- To keep the plots still, the page always runs on for a window's height below the pictures, even
  where it's blank.
- In villages 64, 73, 87 and 100, one bank that a log's hint allows gives no log, because an old poplar
  crushes the sapling. The journal says so.

## The code

Under site/src, rules/ has the game, with no vars or views, and words/ has the sentences that tell of
it. state/ has the vars and the questions that it asks, and scene/ draws a village. panels/ has the
parts of the page, with just their own labels and fixed text. The tests share their steps in
player.tests, and their weeks in rules/fixtures.tests. `stet release` writes the site to site/dist.

The claims are in rules/, except for a few in words/story.stet, words/strikes.stet and app.stet. They
have their own definitions of "exists" (`Need.exists`), "in time" (`History.was_seen`) and "allowed"
(`Action.is_allowed`), and the code is proved to agree with them. Keep those, and the tests' slow
models, apart from the code that they check. The page also checks as it runs that a history's deeds are
in order of time, that a deed that's asked about is in the list, and that a village has 81 plots.

Village 1 is written by hand in rules/first_village.stet. rules/survey.stet lays out the others' land
from their numbers, as the site is built. rules/devise.stet makes up their wishes on arrival, by finding
deeds that harm no earlier favor and then having someone wish for the result. A change to the land, or
to what's allowed, can make old saves unreadable, and a change to the laws can give a village other
wishes. To warn of that, rules/old_saves.tests keeps a real save, village 1's map and a hash of all
hundred villages.

Timed by hand in Chromium, arriving in a village takes about 0.1 s, and 0.4 s in village 70, which is
the slowest. A strike in the longest week takes 0.35 s, where a deed takes 0.3 s.

The page uses Stet's look, icons, dialog, toasts, tooltips and shortcuts. These parts were left out:

- **extra/undo,** since it goes back to an earlier version of the whole week. A strike takes out any
  one of today's deeds, keeps the later ones, and leaves the clock alone.
- **extra/data_table,** since the journal, the ledger and the old gardener's way are sentences in a
  fixed order, with nothing to sort or filter.
- **extra/panes and widgets/tabs,** since the two centuries have to be seen together, at one size.
- **extra/zoomable,** since its double click and arrow keys are how a plot is chosen here.
- **widgets/list_keys,** since it moves along one axis, and the plots have two.
