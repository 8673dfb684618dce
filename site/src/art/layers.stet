// A scene is a stack of flat drawings, like a stage set, each at its own distance from the camera.
// They're drawn in centimeters, from a point on the ground in the middle of the frame.
import ../shot { Shot, height, width }

// A drawing at its size for this distance. If it has a `period`, it repeats across the frame.
pub view Placed(shot: Shot, distance: F64, period: F64? = none, children: view()) {
  live scale = shot.pixels_per_meter(distance) / 100.0
  live each_side = period.map(step => (width / 2.0 / @scale / step).ceil().to_int_clamped()) else 0

  <g
    class="placed"
    transform="translate({shot.middle_line(distance)} {shot.ground_line(distance)}) scale({@scale})"
  >
    for tile in -@each_side..=@each_side {
      <g transform="translate({F64(tile) * (period else 0.0)})">children()</g>
    }
  </g>
}

// Blurs its children as the lens blurs things at this distance.
pub view Defocused(shot: Shot, distance: F64, children: view()) {
  // A disc's standard deviation is a quarter of its width.
  live deviation = shot.defocus_pixels(distance) / 4.0
  live margin = 3.0 * @deviation
  live millimeters = (distance * 1000.0).round().to_int_clamped()

  <filter
    id="defocus-{@millimeters}"
    filterUnits="userSpaceOnUse"
    color-interpolation-filters="sRGB"
    x={-@margin}
    y={-@margin}
    width={width + 2.0 * @margin}
    height={height + 2.0 * @margin}
  >
    <feGaussianBlur stdDeviation={@deviation}/>
  </filter>
  <g filter="url(#defocus-{@millimeters})">children()</g>
}

// The ground from this distance to the camera. Nearer layers paint over it.
pub view Ground(shot: Shot, distance: F64, color: Literal) {
  <rect
    x={-width}
    y={shot.ground_line(distance)}
    width={3.0 * width}
    height={2.0 * height}
    fill={color}
  />
}

// A row of scenery that stands still, with the ground in front of it.
pub view Scenery(
  shot: Shot,
  distance: F64,
  period: F64,
  ground: Literal = "none",
  children: view(),
) {
  <Defocused shot={shot} distance={distance}>
    <Ground shot={shot} distance={distance} color={ground}/>
    <Placed shot={shot} distance={distance} period={period}>children()</Placed>
  </Defocused>
}

pub view Sky(top: Literal, horizon: Literal) {
  <linearGradient id="sky" x2="0" y2="1">
    <stop offset="0" stop-color={top}/>
    <stop offset="0.5" stop-color={horizon}/>
  </linearGradient>
  <rect width={width} height={height} fill="url(#sky)"/>
}

// Spreads its children evenly along the subject's streak. Each pass averages two shifted copies of
// the last, so four passes make sixteen copies, and a slight blur fills the gaps between them.
pub view Streaked(shot: Shot, children: view()) {
  // Once a streak has left the frame at both ends, a longer one is only fainter.
  live length = min(shot.streak_pixels(), 1.5 * width)
  live strength = min(1.0, 1.5 * width / max(shot.streak_pixels(), 1.0))

  <filter
    id="streak"
    filterUnits="userSpaceOnUse"
    color-interpolation-filters="sRGB"
    x={-@length / 2.0}
    y="0"
    width={width + @length}
    height={height}
  >
    <feGaussianBlur stdDeviation="{@length / 32.0} 0" result="spread"/>
    for parts in [32, 16, 8, 4] {
      <feOffset in="spread" dx={-@length / F64(parts)} result="behind"/>
      <feOffset in="spread" dx={@length / F64(parts)} result="ahead"/>
      <feComposite in="behind" in2="ahead" operator="arithmetic" k2="0.5" k3="0.5" result="spread"/>
    }
  </filter>
  <g class="streaked" filter="url(#streak)" opacity={@strength}>
    <Placed shot={shot} distance={shot.camera.focus()}>children()</Placed>
  </g>
}
