// A cyclist on a street at dusk.
import ../shot { Shot }
import ./layers { Placed, Scenery, Sky, Streaked }

pub view Street(shot: Shot, foreground: F64, background: F64) {
  live focus = shot.camera.focus()

  <Sky top="#2c3670" horizon="#e58f7a"/>
  <Scenery shot={shot} distance={@focus + 500.0} period={15000.0} ground="#3a3863">
    <Skyline/>
  </Scenery>
  <Lights shot={shot} distance={@focus + 500.0} period={15000.0} bulbs={windows} size={60.0}/>
  <Scenery shot={shot} distance={background} period={400.0} ground="#4a4760"><Railing/></Scenery>
  <Lights shot={shot} distance={background} period={400.0} bulbs={festoon} size={5.0}/>
  <Scenery shot={shot} distance={@focus + 3.0} period={120.0} ground="#2e2e40">
    <path d="M-58-7H58V0H-58z" fill="#77738c"/>
  </Scenery>
  <Streaked shot={shot}><Cyclist/></Streaked>
  <Placed shot={shot} distance={@focus}>
    <Trail x={46.0} y={-84.0} travel={shot.travel() * 100.0} color="#fff6d8"/>
    <Trail x={-33.0} y={-78.0} travel={shot.travel() * 100.0} color="#ff4136"/>
  </Placed>
  <Scenery shot={shot} distance={foreground} period={210.0}>
    <g transform="translate(105)"><Cone/></g>
  </Scenery>
}

// Each tower's middle, width and height, in meters.
const towers = [
  (-68, 14, 22), (-52, 12, 34), (-38, 14, 16), (-23, 12, 26), (-5, 20, 12), (14, 14, 18),
  (30, 12, 37), (46, 16, 24), (65, 18, 14),
]

view Skyline() {
  for (middle, width, height) in towers key middle {
    <rect
      transform="scale(100)"
      x={middle - width / 2}
      y={-height}
      width={width}
      height={height + 1}
      fill="#42416f"
    />
  }
}

const windows = lit_windows()

fn lit_windows() -> List<(Int, Int)> {
  var lit = List<(Int, Int)>()
  for (middle, width, height) in towers {
    for level in 3..height - 1 by 4 {
      across = (level * level + middle).floor_mod(width - 3) - (width - 3) / 2
      lit.push((100 * (middle + across), -100 * level))
    }
  }

  lit
}

// The bulbs hang on the curve of the wire in `Railing`.
const festoon = List.filled_by(10, bulb => {
  x = 40 * bulb - 180
  (x, -270 - x * x / 800)
})

view Railing() {
  <g fill="none" stroke="#1c1b33">
    <path d="M-200-92h400M200-3v-320" stroke-width="6"/>
    <path d="M-200-46h400" stroke-width="92" stroke-dasharray="3 17" stroke-linecap="butt"/>
    <path d="M-200-322q200 100 400 0" stroke-width="1.2"/>
  </g>
}

// A light is bright enough to show the whole disc that the lens spreads it into.
view Lights(shot: Shot, distance: F64, period: F64, bulbs: [(Int, Int)], size: F64) {
  live disc = size + 100.0 * shot.defocus_pixels(distance) / shot.pixels_per_meter(distance)

  <Placed shot={shot} distance={distance} period={period}>
    for i, (x, y) in bulbs key i {
      <circle cx={x} cy={y} r={@disc / 2.0} fill="#ffd98a" fill-opacity={(size / @disc).pow(0.4)}/>
    }
  </Placed>
}

// A lamp outshines the street, so its streak stays bright long after the rider's has faded.
view Trail(x: F64, y: F64, travel: F64, color: Literal) {
  for (thickness, opacity) in [(11, 0.12), (7, 0.25), (3, 1.0)] key thickness {
    <line
      class="trail"
      x1={x - travel / 2.0}
      x2={x + travel / 2.0}
      y1={y}
      y2={y}
      stroke={color}
      stroke-width={thickness}
      stroke-opacity={opacity}
    />
  }
}

view Cone() {
  <path d="M-16 0-3-62h6L16 0h6v4h-44V0z" fill="#e2622b"/>
  <path d="M-6.4-46H6.4L9-34H-9z" fill="#eee6e0"/>
}

pub view Cyclist() {
  <g fill="none">
    <path d="M-22-102-4-62-16-20" stroke="#1d4468" stroke-width="12"/>
    <path d="M-18-16-3-13" stroke="#b9bcc8" stroke-width="7"/>
    for x in [-52, 54] {
      <g transform="translate({x} -34)">
        <circle r="32" stroke="#0e0e16" stroke-width="4"/>
        <circle r="29" stroke="#d9dbe6" stroke-width="2"/>
        <path
          d="M-29 0h58M0-29v58M-25-14l50 28M-25 14l50-28M-14-25l28 50M-14 25l28-50"
          stroke="#aeb1c4"
          stroke-width="0.5"
        />
      </g>
    }
    <path
      d="M-52-34-22-80H38L-8-30zM-8-30l-17-62M54-34 34-96h12"
      stroke="#3fd0c0"
      stroke-width="3.5"
    />
    <path d="M-36-94h22M46-96c13 0 13 16 1 16" stroke="#0e0e16" stroke-width="4"/>
    <circle cx="-8" cy="-30" r="8" stroke="#d9dbe6" stroke-width="2"/>
    <path d="M-22-104 14-84" stroke="#2f6ca3" stroke-width="17"/>
    <path d="M15-83-1-48" stroke="#2f6ca3" stroke-width="11"/>
    <path d="M-3-45 12-41" stroke="#fff" stroke-width="7"/>
    <path d="M22-139 32-147" stroke="#e3a982" stroke-width="9"/>
    <path d="M-20-111Q-8-130 15-134" stroke="#ffd23f" stroke-width="25"/>
    <path d="M17-133 27-111 44-101" stroke="#e8b420" stroke-width="9"/>
  </g>
  <circle cx="48" cy="-99" r="4.5" fill="#e3a982"/>
  <circle cx="36" cy="-151" r="10.5" fill="#e3a982"/>
  <circle class="eye" cx="42" cy="-150" r="1.1" fill="#1a100c"/>
  <path d="M20-155q4-12 17-11 12 2 13 12z" fill="#f4f5fa"/>
}
