# Reviews

## 2027-01-08, at 5f614a2

**No bug found.**

I read the rules, the claims and the views, and tried the built page in Chromium, with no real phone
or screen reader:

- About 17,000 random steps, checking after each that no lock had moved, that the ledger added up to
  the verdict, and that every control showed what was saved. Half also checked each offered filter
  against its label, and which scenes each step and each copy of the equipment changed.
- Mouse, keys and touch on a slider, a drag that ends where it began, Ctrl+Z from each kind of
  control, and double clicks on a remedy and on "Use in all scenes".
- Undo and Redo around a copy, Undo after "Reset scene", reloads, two tabs, a frozen tab, the Back
  button, and full, cleared or damaged storage.
- 2 h at f/1 and 100 km/h, with the widest and the tightest frame, in each scene. Phone windows from
  320 pixels wide, upright and on their side.

### For the owner to decide

Each of these follows from a stated rule or a named gap, but could hurt a user. The likeliest come
first, and each begins on a fresh page.

1. **A copy can undo a freeze in a scene that she can't see.** Give the cyclist 1 stop of filter and
   turn the shutter to 1/2500. At the runner, tick ND8 and press "Use in all scenes". The cyclist
   falls to 1/250, since clearing the slider frees the held dial. The message says only "Equipment
   copied to Waterfall and Cyclist.", and after a reload there's no Undo. Should the dial stay held,
   as it does for an offered filter, or should the message say that it moved?
2. **A held dial can move under equipment that reaches it.** Turn the runner's shutter to 1/2000 and
   choose "ISO 400 film": 1/1000, Held. Choose "Fast prime", even after a reload or by a copy from
   another scene: it's back at 1/2000. That retraces her steps, but README.md's rule says that a held
   dial stays put, unless the equipment can't reach it. Which is meant?
3. **A copy can quicken the shutter and leave a free ISO raised.** At the runner, turn the aperture
   to f/22, set 1 stop of filter and turn the ISO to 1600: 1/60. At the waterfall, choose "Fast
   prime", tick ND8 and press the button. The runner is at 1/125, f/16, ISO 800 (Free), where 1/60 at
   ISO 400 would do. The ISO was still held when the limits came, and the bag then freed it. That's
   the ticket's order, but seen as one step it goes against "a raised ISO is the first to come down".
4. **Saved work can go without a word.** A damaged save starts all three scenes afresh, as agreed,
   but the page doesn't say so. And if storage is cleared under an open tab, the tab still shows all
   its work, but saves only the scenes that change afterward. Choose "Kit lens" at the runner, go to
   the waterfall, clear the storage and lock the ISO. The runner has "Kit lens" until a reload.
5. **A tab that has missed another's save checks an offered stack, but not an offered filter or a
   limit.** Turn the waterfall's shutter to 1 s, and have an unheard save dim the light by 3 stops.
   "Use 3 stops of filter" then moves the aperture from f/22 to f/8. Choosing one limit in such a tab
   also puts the other five back as that tab last saw them. I could only cause this by writing to the
   storage by hand, since Chromium caught up after a freeze and after Back.
