// The dining room from above.
import ../rules/layers { Layer }
import ../state/editor
import ./pressing { PressableRoom }
import ./ring { LayerRing }
import ./skyline { Skyline }
import ./tableware { Cloche }

pub view Room() {
  <PressableRoom class="room">
    <Skyline/>
    <svg class="floor" viewBox="-500 -500 1000 1000" role="img" aria-label="The dining room">
      <defs>
        <clipPath id="walls"><circle r="430"/></clipPath>
      </defs>
      <circle r="430" fill="#150b16"/>
      <g clip-path="url(#walls)">
        for layer in Layer.all { <LayerRing layer={layer}/> }
      </g>
      <circle class="wall" r="432"/>
      <circle class="windows" r="432" pathLength="480"/>
      <Spoon/>
    </svg>
    if editor.tune.rhythm.piece_count() == 0 {
      <p class="closed" role="status">"The tables are bare, so the spoon has nothing to strike."</p>
    }
  </PressableRoom>
}

pub view Legend() {
  <p class="legend hint">
    <svg viewBox="-53 -53 106 106" aria-hidden="true"><Cloche/></svg>
    "Silver covers mute a busy ring's weak hits."
  </p>
}

view Spoon() {
  <g class="spoon">
    <defs>
      <linearGradient id="silver">
        <stop offset="0" stop-color="#8d93a8"/>
        <stop offset="0.47" stop-color="#fff"/>
        <stop offset="0.56" stop-color="#b4bacb"/>
        <stop offset="1" stop-color="#dfe3ee"/>
      </linearGradient>
      <radialGradient id="bowl" cx="0.62" cy="0.66" r="0.75">
        <stop offset="0" stop-color="#fff"/>
        <stop offset="0.5" stop-color="#b9bfd0"/>
        <stop offset="1" stop-color="#5d627a"/>
      </radialGradient>
    </defs>
    <circle class="hub" r="92"/>
    <circle class="sunburst" r="76" pathLength="480"/>
    <path d={spoon_outline} transform="translate(6 6)" opacity="0.4"/>
    <path d={spoon_outline} fill="url(#silver)"/>
    <ellipse cy="3" rx="31" ry="47" fill="url(#bowl)"/>
    <path
      d="M0-474c-9 3-9 18 0 42c9-24 9-39 0-42z"
      fill="none"
      stroke="#7b8197"
      stroke-width="1.5"
    />
  </g>
}

const spoon_outline = "M0 57c-24 0-38-30-37-57c1-38 31-48 32-76L-4-395c0-30-14-50-14-70"
  + "c0-28 36-28 36 0c0 20-14 40-14 70L5-76c1 28 31 38 32 76c1 27-13 57-37 57z"
