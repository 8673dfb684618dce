# Reviews

## 2027-01-08, at 5f614a2

**No bug found.**

I read the rules, the claims and the views, and tried the built page in Chromium, with no real phone
or screen reader:

- About 17,000 random steps, checking after each that no lock had moved, that the ledger added up to
  the verdict, and that every control showed what was saved. Half also checked each offered filter
  against its label, and which scenes each step and each copy of the equipment changed.
- Mouse, keys and touch on a slider, a drag that ends where it began, Ctrl+Z from each kind of
  control, and double clicks on a remedy and on "Use in all scenes".
- Undo and Redo around a copy, Undo after "Reset scene", reloads, two tabs, a frozen tab, the Back
  button, and full, cleared or damaged storage.
- 2 h at f/1 and 100 km/h, with the widest and the tightest frame, in each scene. Phone windows from
  320 pixels wide, upright and on their side.

### For the owner to decide

Each of these follows from a stated rule or a named gap, but could hurt a user. The likeliest come
first, and each begins on a fresh page.

1. **A copy can undo a freeze in a scene that she can't see.** Give the cyclist 1 stop of filter and
   turn the shutter to 1/2500. At the runner, tick ND8 and press "Use in all scenes". The cyclist
   falls to 1/250, since clearing the slider frees the held dial. The message says only "Equipment
   copied to Waterfall and Cyclist.", and after a reload there's no Undo. Should the dial stay held,
   as it does for an offered filter, or should the message say that it moved?
2. **A held dial can move under equipment that reaches it.** Turn the runner's shutter to 1/2000 and
   choose "ISO 400 film": 1/1000, Held. Choose "Fast prime", even after a reload or by a copy from
   another scene: it's back at 1/2000. That retraces her steps, but README.md's rule says that a held
   dial stays put, unless the equipment can't reach it. Which is meant?
3. **A copy can quicken the shutter and leave a free ISO raised.** At the runner, turn the aperture
   to f/22, set 1 stop of filter and turn the ISO to 1600: 1/60. At the waterfall, choose "Fast
   prime", tick ND8 and press the button. The runner is at 1/125, f/16, ISO 800 (Free), where 1/60 at
   ISO 400 would do. The ISO was still held when the limits came, and the bag then freed it. That's
   the ticket's order, but seen as one step it goes against "a raised ISO is the first to come down".
4. **Saved work can go without a word.** A damaged save starts all three scenes afresh, as agreed,
   but the page doesn't say so. And if storage is cleared under an open tab, the tab still shows all
   its work, but saves only the scenes that change afterward. Choose "Kit lens" at the runner, go to
   the waterfall, clear the storage and lock the ISO. The runner has "Kit lens" until a reload.
5. **A tab that has missed another's save checks an offered stack, but not an offered filter or a
   limit.** Turn the waterfall's shutter to 1 s, and have an unheard save dim the light by 3 stops.
   "Use 3 stops of filter" then moves the aperture from f/22 to f/8. Choosing one limit in such a tab
   also puts the other five back as that tab last saw them. I could only cause this by writing to the
   storage by hand, since Chromium caught up after a freeze and after Back.

## 2027-01-08, at 948151d

**One bug found.** The five cases above are still open.

I looked where the last review didn't, on the released page in Chromium. Touch and high contrast
were emulated, with no real phone or screen reader. Apart from what's listed below, these were right:

- The sharp zone, the hyperfocal distance, the travel and the freezing shutter, for 1,500 random
  lenses and exposures, against formulas of my own. The runner's streak, measured in screenshots at
  two pixel densities and zoomed in. Each scene's picture through eight lenses.
- A click or a tap on each whole stop of the five rulers, at four widths. Straight, slanted and curved
  swipes, and pinches. Tablet and short laptop windows.
- Back to a page that has to load again, after another tab's change. Blocked storage, and full storage
  that's then freed, with one tab and with two. Ctrl+Z with Caps Lock and with a Russian layout.

### The bug

**A swipe that scrolls the page can also throw a slider to where the finger landed.**

- **Input:** a fresh page, in a touch window of 390 by 844. Turn the runner's shutter to 1/2000. Put a
  finger on the shutter's ruler at "1 s", move it 7 pixels left and 3 up, then 150 straight up, and
  lift it. A smooth curve that drifts 12 pixels sideways as it sets off, like a thumb's, does it too.
- **Right answer:** the page scrolls, and the runner stays at 1/2000, f/2.8, ISO 400. README.md says
  that "a finger can scroll past a slider without moving it".
- **What it did:** the page scrolled 146 pixels, and the runner went to 1 s, f/22, ISO 100, 3 stops
  over. Undo then gives 1/60, so her 1/2000 is gone, as the swipe joined her own run on that slider.

The same swipe from "+4" on the light's ruler sets "4 stops brighter", frees the held shutter and
takes it to 1/8000, under "Correct exposure". If she doesn't notice, she's given settings that are 4
stops under for the real light. It also moves the aperture and the distance. With 6 pixels in place
of 7, or on a straight slant, the page only scrolls.

### For the owner to decide

Each begins on a fresh page.

1. **A pinch that starts on a ruler turns it, and doesn't zoom.** On a phone, put one finger on the
   aperture's "f/4" and another just above the ruler, and spread them up and down, as if to read its
   small labels. The runner goes to 1/250 at f/4 (Held). The same pinch on the ledger zooms the page.
2. **In high contrast (forced colors), the rulers seem to point at the wrong marks.** The needles,
   ticks and hatching vanish, with the meter's and the ledger's bars, and the start's marker becomes a
   block like a slider's thumb. Turn the runner's shutter to 1/2000: the figures are right, but the
   blocks stand at 1/60, f/8 and ISO 100.
3. **"Your equipment" jumps under the pointer.** At 1280 by 720, turn the cyclist's shutter to 1/125,
   scroll down to the kits and choose "Kit lens". The advice appears above, and the panel drops 115
   pixels. Ticking ND2 through ND16 drops it 26, most of a row of boxes, so a quick next click can miss.
4. **Only README.md says what the calculation leaves out.** At the waterfall, choose "ISO 400 film",
   set the slowest shutter to 2 h, and tick and fit ND32000: "Correct exposure" at 30 s, where most
   film would be well under. Or choose Micro Four Thirds and f/22: "Sharp from 4.06 m to infinity",
   though diffraction's disc is twice that sensor's circle of confusion. Should the page warn her?
