// A waterfall in a wood.
import random
import ../shot { Shot }
import ./layers { Ground, Placed, Scenery, Sky }

pub view Falls(shot: Shot, foreground: F64, background: F64) {
  live focus = shot.camera.focus()
  live travel = shot.travel() * 100.0

  <Sky top="#dcebe4" horizon="#a9c9bb"/>
  <Scenery shot={shot} distance={@focus + 32.0} period={430.0} ground="#7aa58f">
    <g transform="scale(1.7)"><Pine color="#93b8a7"/></g>
  </Scenery>
  <Scenery shot={shot} distance={background} period={560.0} ground="#35604a">
    <g transform="translate(-170)"><Pine color="#2f6049"/></g>
    <g transform="translate(160) scale(1.15)"><Pine color="#427659"/></g>
  </Scenery>
  <Ground shot={shot} distance={@focus} color="#1f5b60"/>
  <Placed shot={shot} distance={@focus} period={760.0}><Cliff/></Placed>
  <Placed shot={shot} distance={@focus}><Water travel={@travel}/><Foam travel={@travel}/></Placed>
  <Scenery shot={shot} distance={@focus * 0.72} period={520.0}>
    <g transform="translate(-150) scale(0.8)"><Boulder/></g>
    <g transform="translate(118) scale(-0.55 0.55)"><Boulder/></g>
  </Scenery>
  <Scenery shot={shot} distance={foreground} period={300.0}>
    <g transform="translate(146 8)">
      for lean in [-58, -30, -4, 24, 52] { <Frond lean={lean}/> }
      <g transform="scale(1 0.6)"><Boulder/></g>
    </g>
  </Scenery>
}

view Pine(color: Literal) {
  <path
    d="M0-640 50-520H26l62 120H48l72 130H66l84 150H14V0h-28v-120h-136l84-150h-54l72-130h-40l62-120h-24z"
    fill={color}
  />
}

view Cliff() {
  <path d="M-381 0v-236l70-20 90 8 80-16 66 26h150l58-30 96 10 70 26 82-4V0z" fill="#3b4647"/>
  <path
    d="M-370-215l120-14 14 62-126 14zM-226-222l108-10 14 84-112-10zM-340-136l150-8 10 66-168 8zM108-228l110 4-6 70-112 8zM232-214l136 8-8 82-130-22zM190-62l160 4 14 52H180z"
    fill="#566261"
  />
  <path
    d="M-172-138l66 6-6 70-52-8zM-366-54l110-6 4 54h-120zM-238-62l122 14 6 42h-124zM106-130l112-8 4 62-110 8zM236-130l126 22-6 36-118-6zM114-52l60-6-10 52h-52z"
    fill="#485453"
  />
  <path
    d="M-380-234l70-18 90 8 78-16 56 22M86-240l48-24 94 10 70 26 82-6M-330-138l70-3M120-130l56-4M-232-62l50 5M280-60l60 2"
    fill="none"
    stroke="#5f8f45"
    stroke-width="13"
  />
  <path d="M-300-255l60 5M-190-254l46-10M138-267l70 7" stroke="#8cb85c" stroke-width="7"/>
}

// A line of drops that follow each other down the fall.
type Trickle { across: F64, size: F64, spacing: F64, phase: F64 }

const trickles = scatter_trickles()

fn scatter_trickles() -> List<Trickle> {
  var rng = random.new(7)
  List.filled_by(130, _ => Trickle {
    across: 2.0 * rng.float() - 1.0,
    size: 1.5 + 4.0 * rng.float(),
    spacing: 35.0 + 110.0 * rng.float(),
    phase: rng.float(),
  })
}

// Each drop is a dash that's as long as its travel, in centimeters. A longer one is fainter, and in
// the end they join up into veils.
view Water(travel: F64) {
  <path d="M-76-240H76Q92-150 94 0H-94Q-92-150-76-240" fill="#8fbcc6" opacity="0.55"/>
  <g class="water" fill="none" stroke="#fff">
    for i, trickle in trickles key i {
      dash = min(travel, trickle.spacing)
      <path
        d="M{74.0 * trickle.across} -238 Q{90.0 * trickle.across} -150 {92.0 * trickle.across} 0"
        stroke-width={trickle.size}
        stroke-dasharray="{dash} {trickle.spacing - dash}"
        stroke-dashoffset={trickle.phase * trickle.spacing}
        stroke-opacity={(trickle.size / (trickle.size + dash)).pow(0.4)}
      />
    }
  </g>
}

// Foam churns in every direction, so it turns to mist and not to streaks.
view Foam(travel: F64) {
  <filter id="churn" x="-0.3" y="-1" width="1.6" height="3" color-interpolation-filters="sRGB">
    <feGaussianBlur stdDeviation={12.0 * travel / (travel + 50.0)}/>
  </filter>
  <g filter="url(#churn)" fill="#fff">
    <path
      d="M-170 18h50m190 2h70M-110 32h70m50 2h90M-150 48h40m70 2h60m70-3h40M-70 68h40m50 4h50"
      stroke="#9fd0d0"
      stroke-width="3"
    />
    for i, trickle in trickles key i {
      rise = trickle.phase * (44.0 - 30.0 * trickle.across.abs())
      <circle cx={122.0 * trickle.across} cy={12.0 - rise} r={1.5 * trickle.size}/>
    }
  </g>
}

view Boulder() {
  <path d="M-52 2l10-26 30-12 38 6L52 2Q0 10-52 2" fill="#333d3f"/>
  <path d="M-42-24l30-12 38 6 8 11-40-3z" fill="#6b9a4b"/>
}

view Frond(lean: Int) {
  <g transform="rotate({lean})" stroke="#86c258" stroke-width="1.7" fill="none">
    <path d="M0 0v-76" stroke-width="0.8"/>
    for leaf in 1..=15 {
      reach = F64(leaf) * 0.7
      <path d="M{-reach} {4 * leaf - 80} l{reach} 3 l{reach} -3"/>
    }
  </g>
}

// The fall by itself, as small as a person, for the side view.
pub view SmallFall() {
  <path d="M-62 0l8-150 22-14h64l22 14L62 0z" fill="#566261"/>
  <path d="M-26-164h52L32 0h-64z" fill="#8fbcc6"/>
  <path d="M-15-156l-3 90M0-140V-30M15-156l3 70M-40-6h80M-26-16h52" stroke="#fff" stroke-width="8"/>
}
