# Stops, Blur and Focus

An exposure calculator that shows what each trade between shutter, aperture and ISO does to motion
blur and to the depth in focus. It's one page with no server, written in Stet. Stet's pages are
experimental, and this one has been tried only in Chromium.

    stet run --watch    # serves the page, and needs Node 22.15 or later
    stet test           # runs the tests, some of them in Chromium
    stet test --scripts # runs those in test/ too, which need Python 3
    stet prove          # proves the claims
    stet release        # writes the site to site/dist

## Using it

Pick the runner, the waterfall or the cyclist. Follow its task, or enter a correct exposure and
equipment of your own, with the filters that you own. Turn a dial or add a dark filter, lock what
must stay, and the free settings compensate. The ledger counts the stops, the side view shows what's
sharp, and the subject streaks by its calculated blur. Zoom in on the picture to see fine blur. Each
scene keeps its own work in the browser, and Ctrl+Z or ⌘Z undoes a change. To enter your equipment
just once, press "Use in all scenes" below it.

## Its rules

- **Exposure is counted in whole thirds of a stop.** A camera's numbers are only labels, so "1/60"
  counts as 1/64 s and "30 s" as 32 s. Blur and focus use the true values.
- **A locked setting never moves,** even for a new start. Equipment that can't reach it is refused.
  Undo can take back a lock.
- **"Reset scene" frees the locks and puts everything back.** Undo restores the settings and locks.
- **Free settings compensate in order:** the shutter, then the aperture, then the ISO. The one that
  you've just turned stays put until you free it, turn another, change the filter by hand, or change
  the light or the start. Equipment that can't reach it moves it too, and wider limits may then send
  it back toward where you turned it. To keep it for longer, lock it.
- **But a raised ISO is the first to come down.** When light has to be taken away, a free ISO that's
  above the start's falls as far as is needed, down to the start's ISO, or to the equipment's lowest
  if that's higher. The rest is taken in the order above. That goes for an ISO that you raised
  yourself too, once it's free again. To keep it raised, lock it.
- **Compensation retraces its steps.** While you move one dial, the filter or the light, it's worked
  out from where the settings stood before. So as a filter comes off, the ISO goes back first, though
  no lower than it was when that run began. Going between the filter and the light, or changing the
  equipment, carries on the same run, unless that run began with a raised ISO that's free. The lens,
  the subject, a reload and a step that you undo don't end a run either.
- **If the limits and the locks prevent a match,** the page says how far over or under the picture
  will be and why. It offers each unlock that would help, and the best filter. With an empty bag,
  that's a darker one if the picture is over, or a lighter one if it's under. A filter that goes the
  wrong way isn't offered.
- **With an empty bag, an offered filter changes only the filter.** All three dials stay where they
  stand, and a held one stays held. If the picture is still off, the page says by how much and
  offers what's left.
- **After a remedy is pressed by keyboard,** the focus goes to the first remedy that's still offered.
  If there's none, it goes to the slider of the filter or the setting that the remedy named, or to
  the first filter button if those have replaced the slider. A click or a tap doesn't take you to
  another control.
- **The page names the slowest shutter that freezes the subject.** If that's faster than the
  equipment's fastest, it also says where the equipment stops.
- **A run of moves on one slider, or its arrows, is one step to undo.** Any other change is a step of
  its own. Each scene has its own last 1,000 steps, which a reload forgets.
- **Open tabs share each scene's work and locks,** though each can show a different scene. A change
  in one tab clears the others' steps to undo for that scene.
- **A reload brings back what was saved last.** If the browser can't save, the page says so, and a
  reload loses the changes.
- **A page that opens on a damaged save warns,** until you dismiss it: "Your saved work couldn't be
  read, so all three scenes start afresh." A first visit and an older save get no warning.
- **A tab's next save puts back each scene that the storage has lost,** if that tab has worked on it
  or loaded it. A scene that another tab has saved since is left alone. A tab puts back the last
  version that it knew, so if it slept through both another's change and the loss, that's an older
  one, and the other open tabs take it too.

### High contrast

- **With forced colors, the rulers, the meter and the ledger are drawn in the theme's own colors,**
  dark or light. The start's marker is still a small triangle, and the meter's lit bars are stronger
  and wider than the rest.

### Touch

- **A touch that scrolls or zooms the page changes no scene,** nor its save or its steps to undo. Nor
  does one that just stops the page as it coasts.
- **A tap sets a slider as the finger lifts, and a drag along one shows its effect as it goes.** A
  swipe is a drag once it's more than 16 pixels to the side of where it landed, and from then on the
  page won't scroll or zoom. If it gets as far up or down as sideways before that, it's a scroll.
- **If a second finger lands before a drag has begun, no slider moves,** wherever that finger is. A
  pinch from a slider zooms the page.

### Real filters

- **Each scene has its own bag,** empty at first. Under "Your equipment", tick the filters that you
  own, one of each. In stops, they're ND2 (1), Polarizer (1⅔), ND4 (2), ND8 (3), ND16 (4), ND32 (5),
  ND64 (6), ND400 (8⅔), ND1000 (10) and ND32000 (15).
- **With anything in the bag, the slider gives way to an on-off button for each filter,** in that
  order. "Dark filter" shows their total, even beyond the slider's 16 stops. Three can be on at
  once, and a fourth is refused.
- **Ticking a filter doesn't fit it.** The first tick clears what the slider had set, and unticking a
  fitted filter takes it off.
- **A press or a tick that changes the total acts as the slider does.** It frees the held dial, and
  several in a row retrace as one run. Other ticks leave the dials and the run alone. Each press or
  tick is its own step to undo.
- **The ledger has a row for each fitted filter,** darkest first, in place of its "Dark filter" row.
  With none fitted, that row stays, and says "none".
- **"Back to the start" takes the filters off and keeps the bag.** A kit changes neither, and "Reset
  scene" empties both. Both are saved, and shared between tabs. Older saves open with empty bags.
- **Advice comes from the bag.** When the picture is off, every stack of none to three of your
  filters is tried, and the best is offered if it brings the picture closer. The best has, in this
  order:
  1. the exposure closest to correct;
  2. the lowest ISO;
  3. the least movement of the dials, in thirds altogether;
  4. the fewest filters;
  5. the darker total, which spares the highlights;
  6. the darker filters, compared darkest first.
- **An offered stack may overshoot, so the free settings compensate** as usual, retracing their
  steps, while a held dial stays held. Its button names the whole stack, darkest first, and then
  just the dials that will move: "Use ND1000, at f/2.8 · ISO 200". Taking it is one step to undo.

### One set of equipment

- **"Use in all scenes" gives the other two scenes this one's limits and bag,** in place of their
  own. It's a copy, made once, so later changes stay in the scene where you make them. The scene
  that's showing is left just as it was, and no other control changes a scene that isn't showing.
- **Each scene takes the limits first and then the bag.** With no held dial, its dials compensate as
  if you'd entered them there. It keeps its own start, light, locks, lens, sensor and subject.
- **A fitted filter stays on if it's in the new bag,** and otherwise comes off. None goes on. What
  the slider had set is cleared, unless the new bag is empty.
- **A copy never frees a held dial,** even if it clears the slider or takes a filter off. The dial
  stays where it is, unless the new limits move it, and the free ones compensate as they do for an
  offered stack. If the picture is then off, that scene gives its usual advice.
- **A scene with a lock that the new limits can't reach is left as it was,** bag and all, since a
  locked setting never moves. The other scene still gets its copy. A warning names the scene and
  its first such lock: "This equipment can't reach f/2.8 in Cyclist. Unlock the aperture there
  first."
- **A message names the scenes that changed,** in the tabs' order: "Equipment copied to Waterfall and
  Cyclist." If both have the same limits and filters already, whichever are fitted and in whatever
  order they were ticked, it says "The other scenes already have this equipment."
- **In each scene that changed, the copy is one step to undo,** from that scene, on top of its
  earlier steps. No other scene gains a step. The copy is saved, and shared between tabs.

### Long exposures

- **The shutter's scale runs to 2 h,** and so does "Bulb timer". A scene that was saved with its
  earlier limit of 8 min keeps that until you choose the kit again.
- **For a shutter slower than "30 s", the page gives the true time** under the shutter's dial, to
  the nearest second and without any part that's zero: "Set the timer to 1 h 8 min 16 s." Its line
  is always kept free, so its coming and going shifts no control.

## What's proved

These hold for any scene and any change that you make to it, apart from Undo and Redo, which are
covered further down. It's also proved that making a change, and working out the settings, the
ledger's entries and the advice, never crashes.

The proofs stop at the calculation. It's only tested that each control makes the change that it
names, and that the answer is worded, drawn and saved correctly.

**Locks and changes** (plan.stet and session.stet)

- No change moves a locked setting or opens its lock, except for unlocking it and "Reset scene".
  Closing a lock moves nothing, and nor does opening one while the picture is correct.
- Every setting stays within the equipment's limits, and an unlocked one goes where it's turned, as
  far as they allow. It's then held for as long as the rule above says, and only new limits move it.
  Narrower ones push it in, and wider ones can send it back toward where you'd turned it.
- A new filter, light, start or set of limits takes effect, unless it's off a scale, can't reach a
  lock or breaks the bag's rules below, and then nothing changes. None of those four changes another,
  and nor does a dial or a lock.
- "Back to the start" clears the filter and the light, and keeps the bag. It and a new start put the
  dials at the start, unless a lock, a limit, the filter or the light is in the way. Then the free
  ones compensate from the start.
- The lens and the subject never change the exposure. No control but "Use in all scenes" changes a
  scene that isn't showing, or its steps to undo. Each scene begins correctly exposed.
- A tab that takes in another's save gets every scene that's in it, loses none that isn't, and
  forgets its steps for just the scenes that changed. That it does so in time is only tested.
- A save leaves alone each saved scene that the tab hasn't just changed, and every other scene then
  reads as the tab has it (scenes.stet). Finding the changed ones, and when to save, is only tested.

**The bag** (filters.stet and plan.stet)

- While the bag has anything in it, only its filters are fitted, each once and three at most, and
  the dark filter is their total.
- A box adds or removes its own filter, and no other. A press fits a filter just when it's in the
  bag and there's room. It stays on until it's taken off or unticked, you take an offered stack, or
  you go back to the start, apart from Undo, Redo, "Reset scene" and a copied bag that lacks it.
- A press or a tick that changes the total frees the held dial and carries on the filter's run, so
  the dials depend only on the total that the run ends at. Any other changes nothing but the bag.

**"Use in all scenes"** (plan.stet and session.stet)

- It leaves the scene that's showing as it was, with its steps to undo.
- Each other scene ends with this one's limits and bag, unless those limits can't reach one of its
  locks. Then it stays as it was and gains no step to undo, and so does one that had this equipment
  already. That a changed scene gains one step, and keeps its earlier ones, is only tested.
- A scene keeps its start, light, lens, sensor, subject, locks and locked settings. A filter stays on
  just when it's still in the bag, and none goes on. The slider's filter is kept just when the bag
  stays empty.
- A held dial stays held, and ends where the new limits alone would put it. If no earlier limit has
  pushed it, and the new ones reach it, it doesn't move.
- The copy is two changes, the limits and then the bag. The other rules here are proved for each,
  and not for the two taken as one.

**The settings that are shown** (plan.stet and compensation.stet)

- No other marks for the free settings would come closer to a correct exposure, so the picture is
  over or under only when each is at the limit that helps most.
- Free settings compensate in the order above, a raised ISO comes down first, and no two move
  against each other. That's measured from the settings before any compensation, and what each
  change does to those is proved too.
- While a free ISO could still come down toward the start's, a change never quickens a free shutter
  or narrows a free aperture, unless new limits force it. Several moves of one control in a row count
  as one change here, so moving it back can quicken a shutter that it had just slowed.

**The ledger and the advice** (ledger.stet and advice.stet)

- Each of the ledger's entries has the right name and the right count of thirds, with one for each
  fitted filter, darkest first. They add up to the number of thirds over or under.
- Every remedy brings the picture closer, and its label names the filters that it sets or the setting
  that it frees. Every setting that it would help to free is offered.
- With an empty bag, a filter is offered whenever there's one that goes the right way. It moves no
  dial and frees none, and no other filter would do better without freeing a dial.
- Otherwise a stack is offered whenever one from the bag would come closer, and it's the best of
  them by the six rules above. Taking it moves exactly the dials that its label names, to the marks
  named. It never moves or frees a held or locked one.
- If a setting isn't locked and freeing it wouldn't help, the reason that's given is its limit.

All that holds for the scene as it stood when the remedy was offered. In a tab that has missed
another's change, an offered filter may be out of date, and move a dial.

## What's checked as the page runs

- Undo and Redo move no setting that stays locked. That's checked on every call, and a step that
  broke it would be refused with a panic. It's proved that no one change makes such a step, and that
  no slider opens or closes a lock. It's only tested that a step joins nothing but one slider's
  moves, and that extra/undo, which keeps its steps private, gives them back in order.
- A saved plan is on the scales, with its locks within its limits, and a stack that's from its bag
  and adds up to its filter. That's checked when it's read.

## What's only tested

- That Undo and Redo bring back the right step, that the lens and the subject take their new values,
  and that "Reset scene" puts the whole scene back. Long random visits, with changes of scene, new
  starts and reloads, are compared with a plain list of each scene's versions. In that list, a copy
  of the equipment is entered box by box, and under a held dial the filters first come off as they
  would for an offer.
- Saving: that a notebook reads back as it was, and reloads, two tabs, older saves, and full,
  cleared or damaged storage, with its warning. If a tab has missed another's change, a press on a
  stack that's no longer the offer only brings that tab up to date.
- The labels and true values of the marks, that a count of thirds agrees with the physics, and that
  every possible miss reads back from its verdict and from the ledger's effect.
- Each kit's limits, each filter's stops, each long shutter's timer, and each sensor's width and
  circle of confusion, against a second list.
- Depth of field, defocus and motion blur, against figures that were worked out by hand, and against
  rays that are traced through generated lenses.
- The page itself: that each control makes the change that it names, and the words, figures and
  drawings that come of it, including the other reasons for a miss, the freezing shutter and the
  goals.
- Where the focus goes after a remedy, by key, click and tap.
- What "Use in all scenes" says, that its copy is saved and reaches other tabs, and that it keeps the
  focus and fits a window 320 pixels wide.
- The rules for touch, with set and random touches of one or two fingers on all eight sliders. The
  touch screen is Chromium's emulated one, and no real phone has been tried. A finger that stops a
  coasting page was only tried by hand.
- That the rulers, the meter and the ledger show in high contrast, by the screen's pixels in
  Chromium's emulated dark and light themes.
- That the subject's face stays in the frame, that neither the motion report nor the timer shifts
  the dials, and that the figures, the bag and the offers fit windows from 320 pixels wide.

## What the picture leaves out

The lens is a thin one on a steady tripod, with no diffraction. The subject crosses the frame in one
piece, so limbs and spokes blur no more than the rest. Film's reciprocity failure and the light
that's lost in close focusing aren't counted. Grain, mist and the brightness of lamps are
impressions, and the side view's distances aren't to an even scale.

## Stet's parts

The page uses the starter's look, icons, tabs, toasts, tooltips, shortcuts, extra/undo,
extra/zoomable for the picture and extra/data_table for the ledger. It leaves widgets/range_slider,
which might have set the equipment's limits, because its thumbs hold plain numbers and a screen
reader would hear "21" for f/2.8.
