// A runner on a track in a park.
import ../shot { Shot }
import ./layers { Defocused, Ground, Scenery, Sky, Streaked }

pub view Park(shot: Shot, foreground: F64, background: F64) {
  live focus = shot.camera.focus()

  <Sky top="#7fb4dd" horizon="#f3ecd9"/>
  <Scenery shot={shot} distance={@focus + 400.0} period={24000.0} ground="#9bbb78">
    <Hills/>
  </Scenery>
  <Scenery shot={shot} distance={@focus + 40.0} period={2300.0} ground="#86b05f">
    <Tree x={-880} size={1.15}/>
    <Tree x={-560} size={0.8}/>
    <Tree x={430} size={0.7}/>
    <Tree x={780} size={1.05}/>
  </Scenery>
  <Scenery shot={shot} distance={background} period={240.0} ground="#6fa04e">
    <Fence/>
  </Scenery>
  <Defocused shot={shot} distance={@focus + 1.4}>
    <Ground shot={shot} distance={@focus + 1.6} color="#f6eee2"/>
    <Ground shot={shot} distance={@focus + 1.4} color="#c4694d"/>
  </Defocused>
  <Streaked shot={shot}><Runner/></Streaked>
  <Defocused shot={shot} distance={@focus * 0.85}>
    <Ground shot={shot} distance={@focus * 0.865} color="#f6eee2"/>
    <Ground shot={shot} distance={@focus * 0.85} color="#578c3f"/>
  </Defocused>
  <Scenery shot={shot} distance={foreground} period={210.0}><Flowers/></Scenery>
}

view Hills() {
  <g transform="scale(100)">
    <path
      d="M-66-44h26m-19-4h11M28-36h30m-22-4h13M92-62h24m-16-4h9"
      stroke="#fff"
      stroke-width="7"
      opacity="0.85"
    />
    <path d="M-121 0v-14q30-20 62-8t62-2 60 0 58 10v14z" fill="#a3bfc4"/>
    <path d="M-121 0v-6q40-14 80-4t82-2 80 6v6z" fill="#8fb394"/>
  </g>
}

view Tree(x: Int, size: F64) {
  <g transform="translate({x}) scale({size})">
    <path d="M0-10v-260m0 110 70-90" stroke="#5b4636" stroke-width="28"/>
    <path d="M-95-290h0M90-300h0M0-400h0M0-290h0" stroke="#3f7547" stroke-width="220"/>
    <path d="M-110-320h0M-25-425h0M45-340h0" stroke="#5a9450" stroke-width="135"/>
    <path
      d="M-135-345h0M-50-455h0M20-365h0M-5-440h0M115-290h0M-70-260h0"
      stroke="#8dbb63"
      stroke-width="34"
    />
  </g>
}

view Fence() {
  <path d="M-120-28h240M-120-66h240" stroke="#d9d4c5" stroke-width="6"/>
  <path
    d="M-114-44h240"
    stroke="#fffdf5"
    stroke-width="88"
    stroke-dasharray="8 12"
    stroke-linecap="butt"
  />
  <path d="M120-3v-302" stroke="#fffdf5" stroke-width="6"/>
  <g transform="translate(0 -40)"><Bunting/></g>
}

view Bunting() {
  <path d="M-120-260q120 60 240 0" fill="none" stroke="#4c5560" stroke-width="1.2"/>
  <path d="M-104-253l24 10-21 22zM6-230l26-2-11 27z" fill="#e4493c"/>
  <path d="M-69-240l25 6-19 24zM44-234l25-6-6 30z" fill="#f7c531"/>
  <path d="M-32-232l26 2-15 25zM80-243l24-10-3 32z" fill="#2470c9"/>
}

view Flowers() {
  <path
    d="M-92 0q-4-20 2-42M-72 0q5-14 2-28M-52 0q-3-10-1-19M58 0q3-12 0-22M76 0q-5-18-1-36M95 0q4-14 1-27M-82 0l-4-20M-62 0l5-17M-30 0l-3-11M-25 0l3-13M14 0l-3-10M20 0l3-12M66 0l-3-16M86 0l3-19"
    fill="none"
    stroke="#2d5f2c"
    stroke-width="1.4"
  />
  for (x, y) in [(-90, -42), (-70, -28), (-53, -19), (58, -22), (75, -36), (96, -27)] key x {
    <g transform="translate({x} {y})">
      <path
        d="M-4.5 0h9M0-4.5v9M-3.2-3.2l6.4 6.4M-3.2 3.2l6.4-6.4"
        stroke="#fff"
        stroke-width="2.2"
      />
      <circle r="2" fill="#f7b500"/>
    </g>
  }
}

pub view Runner() {
  <ellipse cx="-4" rx="46" ry="3" fill="#5a2416" opacity="0.4"/>
  <g fill="none">
    // The far arm and leg are in shade.
    <path d="M12-141 30-119 52-134" stroke="#8f5637" stroke-width="8"/>
    <path d="M-4-94-24-57" stroke="#8f5637" stroke-width="14.5"/>
    <path d="M-24-57-58-33" stroke="#8f5637" stroke-width="10"/>
    <path d="M-61-33-63-15" stroke="#dfe3e8" stroke-width="8.5"/>
    <path d="M-3-96-13-77" stroke="#14213d" stroke-width="19"/>
    <path d="M0-94 37-76" stroke="#b5734b" stroke-width="15.5"/>
    <path d="M38-75 24-35" stroke="#b5734b" stroke-width="10.5"/>
    <path d="M22-31 39-23" stroke="#fff" stroke-width="9"/>
    <path d="M19-27 39-18" stroke="#f7c531" stroke-width="2.5"/>
    <path d="M-2-96 16-87" stroke="#1d3059" stroke-width="22"/>
    <path d="M14-146 19-159" stroke="#b5734b" stroke-width="8.5"/>
  </g>
  <path d="M-14-102Q-10-124 1-145q9-7 20 1 7 12 1 22l-10 25q-14 1-26-5z" fill="#ee3f34"/>
  <g transform="translate(8 -116) rotate(16)">
    <rect x="-8" y="-7" width="16" height="14" rx="1" fill="#fff"/>
    <path
      d="M-5.5-3.5h4v3.5h-4v3.5h4M1.5-3.5h4l-2.5 7"
      fill="none"
      stroke="#111"
      stroke-width="1.2"
    />
  </g>
  <path d="M8-140-20-130-24-106" fill="none" stroke="#b5734b" stroke-width="8.5"/>
  <path d="M12-170q4-11 15-8 6 3 5 10l2 5-3 1q0 8-7 7-12-2-12-15z" fill="#b5734b"/>
  <path
    d="M31-174q-4-10-15-6-4 2-6 6-9-5-15 2-5 5-13 4 9 9 19 3 4-3 9-4 0 7 5 9 7-5 6-12z"
    fill="#2a1a14"
  />
  <path d="M12-171 30-174" stroke="#f7c531" stroke-width="2.4"/>
  <circle class="eye" cx="28" cy="-168" r="1.1" fill="#1a100c"/>
}
