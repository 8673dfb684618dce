# Stops, Blur and Focus

This is an exposure calculator for photographers. You start from one correct exposure, and then turn
the shutter, the aperture or the ISO, or add a dark filter. The other settings make up for it, and
the page shows what that trade does to motion blur and to the depth in focus.

## Starting it

It's one page with no server, written in Stet. With Node 22.15 or later, run this command, and open
the address that it prints.

    stet run --watch

## An example

Suppose that you want to freeze a runner with a cheap lens. A fresh page shows her at 1/60, f/8 and
ISO 100. If you've used the page before, choose "Runner" and press "Reset scene".

1. Turn the shutter to 1/1600. The aperture opens to f/2.8, and the ISO rises to 320.
2. Press the shutter's "Lock", and choose "Kit lens" under "Your equipment". That lens opens only to
   f/5.6, so the ISO rises to 1250. The runner is "Frozen", and the side view says "Sharp from
   12.4 m to 16.1 m, a depth of 3.68 m".
3. Set the "Dark filter" slider to 3 stops. The ISO can go no higher than 3200, so the picture is 1⅔
   stops under. The page offers "Use 1⅓ stops of filter" and "Unlock the shutter".
4. Take the first offer. The exposure is correct again, at 1/1600, f/5.6 and ISO 3200.

There are three scenes: the runner, the waterfall and the cyclist. Each sets you a task and keeps
its own work in your browser. For a picture of your own, enter its correct exposure and your
equipment, and then turn the dials and lock what must stay. The ledger counts the stops, and you can
zoom in on the picture to see fine blur. Ctrl+Z or ⌘Z undoes a change.

## Words used here

- A **stop** is a doubling or a halving of the light.
- A **dial** is one of the three settings: the shutter, the aperture or the ISO.
- The **start** is the correct exposure that you begin from.
- A **free** dial **compensates**, which means that it moves by itself to keep the exposure correct.
- A **held** dial is the one that you've just turned. It stays put for now, while the others
  compensate. A **locked** dial stays put until you unlock it.
- A **run** is several moves in a row of one control, such as a dial, the filter or the light.
- The **limits** are how far your equipment lets each dial go, and a **kit** is a ready-made set of
  them.
- Your **bag** is the filters that you own, and a **stack** is those that are fitted to the lens.
- A **remedy** is a button that the page offers when the picture is over or under. It sets a filter
  or frees a dial.

## The rules

### The dials

- **Exposure is counted in whole thirds of a stop.** A camera's numbers are only labels, so "1/60"
  counts as 1/64 s and "30 s" as 32 s. Blur and focus use the true values.
- **A locked dial never moves,** even for a new start, and equipment that can't reach it is refused.
  Undo can take back a lock.
- **A held dial stays held** until you lock or free it, turn another, change the filter by hand,
  change the light or the start, or go back to the start. By hand means with the filter's slider, or
  with a press or a tick that changes the filters' total. A filter that's offered as a remedy never
  frees it. Nor does "Use in all scenes", even if that clears the slider or takes a filter off.
  While it's held, only new limits move it: narrower ones push it in, and wider ones may then send
  it back toward where you turned it. To keep it for longer, lock it.
- **Free dials compensate in order:** the shutter, then the aperture, then the ISO.
- **But a raised ISO is the first to come down.** When light has to be taken away, a free ISO that's
  above the start's falls as far as is needed, down to the start's ISO, or to the equipment's lowest
  if that's higher. The rest is taken in the order above. That goes for an ISO that you raised
  yourself too, once it's free again, so lock it to keep it raised.
- **Compensation retraces its steps.** Through a run, it's worked out from where the dials stood
  before the run began. So as a filter comes off, the ISO goes back first, though no lower than it
  was then. Going between the filter and the light, or changing the equipment, carries on the same
  run, unless that run began with a raised ISO that's free. The lens, the subject, a reload and a
  step that you undo don't end a run either.
- **"Back to the start" clears the filter and the light,** and keeps the locks and the bag. "Reset
  scene" frees the locks, empties the bag and puts everything else back too.
- **The page names the slowest shutter that freezes the subject.** If that's faster than the
  equipment's fastest, it also says where the equipment stops.
- **The shutter's scale runs to 2 h,** and so does the "Bulb timer" kit. For a shutter slower than
  "30 s", the true time is given under its dial, to the nearest second and without any part that's
  zero: "Set the timer to 1 h 8 min 16 s." That line is always kept clear, so it shifts no control.

### Filters

- **Each scene has its own bag,** which is empty at first. Under "Your equipment", tick the filters
  that you own, one of each. In stops, they're ND2 (1), Polarizer (1⅔), ND4 (2), ND8 (3), ND16 (4),
  ND32 (5), ND64 (6), ND400 (8⅔), ND1000 (10) and ND32000 (15).
- **With an empty bag, a slider sets the filter,** up to 16 stops. Otherwise each of your filters
  has an on-off button, in the order above, and "Dark filter" shows their total, even beyond
  16 stops. Three can be on at once, and a fourth is refused.
- **Ticking a filter doesn't fit it.** The first tick clears what the slider had set, and unticking
  a fitted filter takes it off. Choosing a kit changes neither the bag nor the stack.
- **A press or a tick that changes the total acts as the slider does,** so several in a row make one
  run. Any other tick leaves the dials and the run alone.
- **The ledger has a row for each fitted filter,** darkest first. With none fitted, it has one "Dark
  filter" row, for the slider's filter or for "none".

### When the picture is over or under

- **If the limits and the locks prevent a match,** the page says how far off the picture will be and
  why. It offers to free each dial that would help, and it offers the best filter. If the picture is
  still off after a remedy, the page says by how much and offers what's left.
- **With an empty bag, the offered filter changes nothing but the filter,** so all three dials stay
  where they stand. It's a darker one if the picture is over, and a lighter one if it's under. A
  filter that goes the wrong way isn't offered.
- **Otherwise the offer is a stack from your bag.** Every stack of none to three filters is tried,
  and the best is offered if it brings the picture closer. The best has, in this order:
  1. the exposure closest to correct;
  2. the lowest ISO;
  3. the least movement of the dials, in thirds altogether;
  4. the fewest filters;
  5. the darker total, which spares the highlights;
  6. the darker filters, compared darkest first.
- **An offered stack may overshoot,** and then the free dials compensate as usual, retracing their
  steps. Its button names the whole stack, darkest first, and then just the dials that will move:
  "Use ND1000, at f/2.8 · ISO 200".

### "Use in all scenes"

- **This button gives the other two scenes this one's limits and bag,** in place of their own. It's
  a copy, made once, so later changes stay in the scene where you make them. The scene that's
  showing doesn't change, and no other control changes a scene that isn't showing.
- **Each scene takes the limits first and then the bag,** and keeps its own start, light, locks,
  lens, sensor and subject. With no held dial, it compensates as if you'd entered them there. With
  one, the free dials compensate as they do for an offered stack. If the picture is then off, that
  scene gives its usual advice.
- **A fitted filter stays on if it's in the new bag,** and otherwise comes off. None goes on. What
  the slider had set is cleared, unless the new bag is empty.
- **A scene with a lock that the new limits can't reach takes nothing,** not even the bag, though
  the other scene still gets its copy. A warning names the scene and its first such lock: "This
  equipment can't reach f/2.8 in Cyclist. Unlock the aperture there first."
- **A message names the scenes that changed,** in the page's order: "Equipment copied to Waterfall
  and Cyclist." If both have the same limits and filters already, whichever are fitted and in
  whatever order they were ticked, it says "The other scenes already have this equipment."

### Undo and saving

- **A run of moves on one slider, or its arrows, is one step to undo.** Any other change is a step
  of its own, including each press, tick, remedy and "Reset scene". A copy of the equipment is one
  step in each scene that it changed, on top of that scene's earlier steps, and is undone from
  there. Each scene has its own last 1,000 steps, which a reload forgets.
- **Every change is saved, and a reload brings back what was saved last.** If the browser can't
  save, the page says so, and a reload loses the changes.
- **Open browser tabs share all of each scene's work,** including its locks and its bag, though each
  tab can show a different scene. A change in one tab clears the others' steps to undo for that
  scene.
- **A tab's next save puts back each scene that the storage has lost,** if that tab has worked on it
  or loaded it. A scene that another tab has saved since is left alone.
- **A page that opens on a damaged save warns,** until you dismiss it: "Your saved work couldn't be
  read, so all three scenes start afresh." A first visit and an older save get no warning.
- **Older saves still open.** One from before there were bags has empty ones, and a scene that was
  saved when "Bulb timer" stopped at 8 min keeps that limit until you choose the kit again.

### The keyboard, touch and high contrast

- **After a remedy is pressed by keyboard,** the focus goes to the first remedy that's still
  offered. If there's none, it goes to the slider of the filter or the dial that the remedy named,
  or to the first filter button if those have replaced the slider. A click or a tap doesn't take you
  to another control.
- **A touch that scrolls or zooms the page changes no scene,** nor its save or its steps to undo.
  Nor does one that just stops the page as it coasts.
- **A tap sets a slider as the finger lifts, and a drag along one shows its effect as it goes.** A
  swipe is a drag once it's more than 16 pixels to the side of where it landed, and from then on the
  page won't scroll or zoom. If it gets as far up or down as sideways before that, it's a scroll.
- **If a second finger lands before a drag has begun, no slider moves,** wherever that finger is. A
  pinch from a slider zooms the page.
- **In high contrast, the rulers, the meter and the ledger are drawn in the theme's own colors,**
  dark or light. The start's marker is a small triangle, and the meter's lit bars are stronger and
  wider than the rest.

## Known limits

- Stet's pages are experimental, and this one has been tried only in Chromium, with no real phone or
  screen reader.
- "Your equipment" can shift down when the advice appears or grows above it, so a quick next click
  can miss.
- A tab that has missed another's save can act on what it last saw. An offered filter may be out of
  date and move a dial, and choosing one limit puts the other five back as that tab had them. A
  press on a stack that's no longer the offer only brings the tab up to date.
- A tab puts back the last version of a scene that it knew. If it slept through both another tab's
  change and the loss of the storage, that's an older version, and the other open tabs take it too.
- The lens is a thin one on a steady tripod, with no diffraction. Film's reciprocity failure and the
  light that's lost in close focusing aren't counted.
- The subject crosses the frame in one piece, so limbs and spokes blur no more than the rest. Grain,
  mist and the brightness of lamps are impressions, and the side view's distances aren't to an even
  scale.

## What's proved

These hold for any scene and any change to it, apart from Undo and Redo. Making a change, and
working out the dials, the ledger's entries and the advice, never crashes. The proofs stop at the
calculation, so the controls and what's drawn are only tested.

- **A locked dial** neither moves nor unlocks, unless you unlock it or reset the scene. Locking
  moves nothing, and nor does unlocking while the picture is correct.
- **A dial goes where it's turned,** unless it's locked, and never beyond the limits. It's then held
  for as long as the rule above says, and only new limits move it.
- **A new filter, light, start or set of limits takes effect,** unless it's off a scale, can't reach
  a lock or breaks the bag's rules, and then nothing changes. None of those four changes another,
  and nor does a dial or a lock.
- **"Back to the start" clears the filter and the light,** and keeps the bag. It and a new start put
  the dials at the start, unless a lock, a limit, the filter or the light is in the way. Then the
  free ones compensate from the start.
- **The free dials come as close to a correct exposure as they can.** Measured from before any
  compensation, they move in the order above, a raised ISO falls first, and no two work against each
  other. Where each change leaves them to set out from is proved too.
- **While a free ISO could still fall toward the start's,** no change quickens a free shutter or
  narrows a free aperture, unless new limits force it. A run counts as one change here, so moving a
  control back can quicken a shutter that it had just slowed.
- **A stack comes from the bag,** with each filter once and three at most, and the dark filter is
  its total. A box adds or removes just its own filter, and a press fits one just when there's room.
  It comes off only in the ways given above. A tick or a press that leaves the total alone changes
  nothing but the bag, and after a run of the others, the dials depend only on the final total.
- **The ledger's entries** have the right names and counts, with fitted filters darkest first, and
  add up to how far off the picture is.
- **Every remedy brings the picture closer,** as the scene stood when it was offered. Its label
  names the filters that it sets or the dial that it frees, and every dial that it would help to
  free is offered. If a dial isn't locked and freeing it wouldn't help, its limit is given as the
  reason.
- **The best filter is offered whenever one would help.** With an empty bag, that's one that goes
  the right way and moves no dial, and no other would do better without freeing one. A stack is the
  best by the six rules above, and moves just the dials that its label names, to those values.
  Neither frees a dial, or moves a held or locked one.
- **"Use in all scenes" copies the limits and the bag** to each scene whose locks they reach. That
  scene keeps its start, light, locks, lens, sensor and subject, and its filters stay on or come off
  as the rule says. A held dial stays held, and ends where the new limits alone would put it, so it
  doesn't move if they reach it and no earlier limit had pushed it. The scene that's showing, one
  that refuses and one that already had the equipment don't change, or gain a step to undo. The
  other rules here are proved for the limits and the bag as two changes, and not as one.
- **No other control changes a scene that isn't showing,** or its steps to undo. The lens and the
  subject never change the exposure, and each scene begins correctly exposed.
- **A save leaves alone each saved scene that the tab hasn't just changed,** and every other scene
  then reads as the tab has it. A tab that takes in a save gets every scene in it, loses none, and
  forgets its steps for just those that changed.

## What's checked as the page runs

- Undo and Redo move no dial that stays locked. That's checked on every call, and a step that broke
  it would be refused with a panic. It's proved that no one change makes such a step, and that no
  slider opens or closes a lock.
- A saved scene is checked when it's read. It has to be on the scales, with its locks within its
  limits, and with a stack that's from its bag and adds up to its filter.

## What's only tested

- **Undo and Redo** bring back the right step, and only one slider's moves join into a step. A copy
  adds one step to a scene that it changes. Long random visits compare all that, "Reset scene", the
  lens and the subject with a plain list of each scene's versions.
- **Saving** finds the scenes that changed, and happens in time. The tests cover reloads, two tabs,
  older saves, and storage that's full, cleared or damaged.
- **The figures** for the scales, kits, filters, timers and sensors match second lists, and a count
  of thirds agrees with the physics. Focus and blur agree with sums that were done by hand, and with
  rays that are traced through generated lenses.
- **Each control** makes the change that it names, and the right words, figures and drawings come of
  it. That includes the other reasons for a miss, the freezing shutter, the goals, the messages, the
  keyboard's focus and the example above.
- **The layout** fits windows from 320 pixels wide, the subject's face stays in the frame, and
  neither the motion report nor the timer shifts the dials.
- **Touch and high contrast** work as Chromium emulates them, with random touches on all eight
  sliders, and in a dark and a light theme. A finger that stops a coasting page was only tried by
  hand.

## Working on the code

    stet test           # runs the tests, some of them in Chromium
    stet test --scripts # runs those in test/ too, which need Python 3
    stet prove          # proves the claims
    stet release        # writes the site to site/dist

The code is in site/src. A function's claims come first in its body, and a file's tests are beside
it.

| To find | Read |
|-|-|
| where the dials stand | plan.stet and compensation.stet |
| what each change does | plan/changes.stet, plan/copying.stet and filters.stet |
| the remedies and the ledger | advice.stet, advice/ranking.stet, advice/wording.stet and ledger.stet |
| the claims' terms, and the lemmas | spec.stet and proofs.stet, in plan/ and advice/ |
| Undo, the scenes and saving | session.stet, scenes.stet and state.stet |
| blur and focus | optics.stet and shot.stet |
| the views | app.stet, which leads to the rest |
| tests of the whole page | undo.tests, saving.tests, shared_tabs.tests and random_visits.tests |
| the tests' helpers | helpers.tests for the page, and plan_helpers.tests for a plan alone |

The page uses the starter's look, icons, tabs, toasts, tooltips, shortcuts, extra/undo,
extra/zoomable for the picture and extra/data_table for the ledger. It leaves widgets/range_slider,
which might have set the equipment's limits, because its thumbs hold plain numbers and a screen
reader would hear "21" for f/2.8.
