// The dining room from above. A layer slides in from under the windows, and spirals inward as it
// speeds up, so that after one doubling the picture is the same too.
import ../rules/layers { Layer }
import ../rules/rhythm { Place, Setting, places, table_count }
import ../rules/timing
import ../state/editor
import ../state/hand
import ../state/player
import ./skyline { Skyline }
import ./tableware { TableTop }

const degrees_per_table = 360.0 / F64(table_count)

// A ring is drawn with a radius of 100, and scaled. At first it's just out of sight.
const first_scale = 5.0
const shrinkage_per_doubling = 0.75

pub view Room() {
  <div class="room">
    <Skyline/>
    <svg class="floor" viewBox="-500 -500 1000 1000" role="img" aria-label="The dining room">
      <defs>
        <clipPath id="walls"><circle r="430"/></clipPath>
      </defs>
      <circle r="430" fill="#150b16"/>
      <g clip-path="url(#walls)">
        for layer in Layer.all { <Ring layer={layer}/> }
      </g>
      <circle class="wall" r="432"/>
      <circle class="windows" r="432" pathLength="480"/>
      <Spoon/>
    </svg>
    if editor.tune.rhythm.piece_count() == 0 {
      <p class="closed" role="status">"The tables are bare, so the spoon has nothing to strike."</p>
    }
  </div>
}

view Ring(layer: Layer) {
  live age = timing.age_of(layer, player.progress)
  live mileage = timing.mileage_at_age(editor.tune.pace, @age)
  live degrees = (@mileage * degrees_per_table).floor_mod(360.0)
  live scale = first_scale * shrinkage_per_doubling.pow(@age)

  <g
    class="ring"
    data-layer={layer.name}
    transform="scale({@scale.to_fixed(4)}) rotate(-{@degrees.to_fixed(2)})"
    opacity={brightness(timing.volume(@age)).to_fixed(2)}
  >
    <circle class="carpet" r="101"/>
    <circle class="rail" r="114.6"/>
    for place in places {
      <DiningTable place={place} setting={editor.tune.rhythm.tables[place]}/>
    }
  </g>
}

// A layer at half volume is still easy to hear, so it's still fully lit.
fn brightness(volume: F64) -> F64 { min((2.0 * volume).sqrt(), 1.0) }

fn table_transform(place: Place) -> Text {
  "rotate({F64(place) * degrees_per_table}) translate(0 -100) scale(0.23)"
}

// A moving table has gone before a click ends, and a pointerdown would take a finger's scroll for a
// press. A mousedown comes at once for a mouse, and only after a tap for a finger.
view DiningTable(place: Place, setting: Setting?) {
  <g
    class="dining-table"
    data-table={place + 1}
    transform={table_transform(place)}
    on.mousedown={if event.button == 0 { hand.press(place) }}
  >
    <path class="chairs" d="M-59-15q-7 19 2 38M59-15q7 19-2 38"/>
    <TableTop setting={setting}/>
  </g>
}

view Spoon() {
  <g class="spoon">
    <defs>
      <linearGradient id="silver">
        <stop offset="0" stop-color="#8d93a8"/>
        <stop offset="0.47" stop-color="#fff"/>
        <stop offset="0.56" stop-color="#b4bacb"/>
        <stop offset="1" stop-color="#dfe3ee"/>
      </linearGradient>
      <radialGradient id="bowl" cx="0.62" cy="0.66" r="0.75">
        <stop offset="0" stop-color="#fff"/>
        <stop offset="0.5" stop-color="#b9bfd0"/>
        <stop offset="1" stop-color="#5d627a"/>
      </radialGradient>
    </defs>
    <circle class="hub" r="92"/>
    <circle class="sunburst" r="76" pathLength="480"/>
    <path d={spoon_outline} transform="translate(6 6)" opacity="0.4"/>
    <path d={spoon_outline} fill="url(#silver)"/>
    <ellipse cy="3" rx="31" ry="47" fill="url(#bowl)"/>
    <path
      d="M0-474c-9 3-9 18 0 42c9-24 9-39 0-42z"
      fill="none"
      stroke="#7b8197"
      stroke-width="1.5"
    />
  </g>
}

const spoon_outline = "M0 57c-24 0-38-30-37-57c1-38 31-48 32-76L-4-395c0-30-14-50-14-70"
  + "c0-28 36-28 36 0c0 20-14 40-14 70L5-76c1 28 31 38 32 76c1 27-13 57-37 57z"
