# Stops, Blur and Focus

An exposure calculator that shows what each trade between shutter, aperture and ISO does to motion
blur and to the depth in focus. It's one page with no server, written in Stet. Stet's pages are
experimental, and this one has been tried only in Chromium.

    stet run --watch    # serves the page, and needs Node 22.15 or later
    stet test           # runs the tests, some of them in Chromium
    stet prove          # proves the claims
    stet release        # writes the site to site/dist

## Using it

Pick the runner, the waterfall or the cyclist. Follow its task, or enter a correct exposure and
equipment of your own. Turn a dial or add a dark filter, lock what must stay, and the free settings
compensate. The ledger counts the stops, the side view shows what's sharp, and the subject streaks
by its calculated blur. Zoom in on the picture to see fine blur. Each scene keeps its own work in
the browser, and Ctrl+Z or ⌘Z undoes a change.

## Its rules

- **Exposure is counted in whole thirds of a stop.** A camera's numbers are only labels, so "1/60"
  counts as 1/64 s and "30 s" as 32 s. Blur and focus use the true values.
- **A locked setting never moves,** even for a new start. Equipment that can't reach it is refused.
  "Reset scene" frees the locks as it puts the scene back, and Undo can take back a lock.
- **Free settings compensate in order:** the shutter, then the aperture, then the ISO. The one that
  you've just turned stays put until you free it, turn another, or change the filter, the light or
  the start. To keep it for longer, lock it.
- **If the limits and the locks prevent a match,** the page says how far over or under the picture
  will be and why, and offers any filter or unlock that would help.

## What's proved

These hold for every plan, and for every change that a dial, a lock, the start or the equipment
makes to it. The claims are in compensation.stet, plan.stet, ledger.stet and advice.stet.

- No change moves a locked setting or opens its lock, except the one that unlocks it. Closing a
  lock moves nothing.
- Every setting stays within the equipment's limits, and an unlocked one goes where it's turned, as
  far as they allow.
- The picture is over or under only when every free setting is at the limit that helps most.
- Within the room that each setting is given, compensation comes as close as anything could, keeps
  to the order above, and never moves two settings against each other.
- The ledger's five entries add up to the number of thirds over or under.

A remedy is offered only if it brings the picture closer. That's checked on every call.

## What's only tested

- When a setting that you've turned becomes free again, except after a new filter or light.
- The labels and true values of the marks, and that a count of thirds agrees with the physics.
- Depth of field, defocus and motion blur, against figures that were worked out by hand.
- The page itself: that each control makes the change that it names, and the words, figures and
  drawings that come of it.
- Undo and Redo, including that they move no setting that stays locked, and resetting and saving.

## What the picture leaves out

The lens is a thin one on a steady tripod, with no diffraction. The subject crosses the frame in one
piece, so limbs and spokes blur no more than the rest. Film's reciprocity failure and the light
that's lost in close focusing aren't counted. Grain, mist and the brightness of lamps are
impressions, and the side view's distances aren't to an even scale.

## Stet's parts

The page uses the starter's look, icons, tabs, toasts, tooltips, shortcuts, extra/undo,
extra/zoomable for the picture and extra/data_table for the ledger. It leaves widgets/range_slider,
which might have set the equipment's limits, because its thumbs hold plain numbers and a screen
reader would hear "21" for f/2.8.
