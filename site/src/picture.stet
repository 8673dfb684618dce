// The photograph that the settings would take.
import extra/zoomable { Zoomable }
import ./advice
import ./art/drawings { Drawing }
import ./scales
import ./shot { height, width }
import ./state
import ./stops

// Blur at the edge of sharpness is under a pixel wide, so it takes a zoom to see it.
pub view Picture() {
  <Zoomable key={state.scene} label="The photograph" most={4.0}><Photograph/></Zoomable>
}

view Photograph() {
  <svg
    class="picture"
    viewBox="0 0 {width} {height}"
    role="img"
    aria-label="{state.shot.motion().title}. {advice.verdict(state.plan.miss())}."
  >
    <ExposureFilter/>
    <g filter="url(#exposure)" stroke-linecap="round" stroke-linejoin="round">
      <Drawing scene={state.scene} shot={state.shot}/>
    </g>
  </svg>
}

// Multiplies the scene's light by the miss, and then adds grain. The grain is only an impression.
view ExposureFilter() {
  live gain = stops.factor(state.plan.miss())
  live grain = 0.025 * (scales.sensitivity(state.settings.iso) / 100.0).sqrt()

  <filter
    id="exposure"
    filterUnits="userSpaceOnUse"
    x="0"
    y="0"
    width={width}
    height={height}
    color-interpolation-filters="sRGB"
  >
    <feComponentTransfer color-interpolation-filters="linearRGB" result="exposed">
      <feFuncR type="linear" slope={@gain}/>
      <feFuncG type="linear" slope={@gain}/>
      <feFuncB type="linear" slope={@gain}/>
    </feComponentTransfer>
    <feTurbulence type="fractalNoise" baseFrequency="0.55"/>
    <feColorMatrix values="0.8 0.2 0 0 0  0.8 0 0.2 0 0  0.7 0 0 0.3 0  0 0 0 0 1"/>
    <feComposite in2="exposed" operator="arithmetic" k2={@grain} k3="1" k4={-@grain / 2.0}/>
  </filter>
}
