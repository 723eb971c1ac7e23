// Every layer lives the same life. This draws it once, with a stroke for each hit that's as tall as
// the hit is loud, and marks how far each layer has got.
import ../rules/glance
import ../rules/layers { Layer, layer_count }
import ../rules/notes
import ../rules/rhythm { Accent }
import ../rules/score { Tune }
import ../rules/timing
import ../state/editor
import ../state/player
import ../state/trick

const doubling_width = 100.0
const full_height = 90.0

pub view LifeChart() {
  <figure>
    <svg
      viewBox="-8 -100 516 136"
      role="img"
      aria-label="A layer fades in, speeds up, thins and fades out"
    >
      for accent in Accent.all.reversed() {
        <path class="hits {accent.name}" d={strokes(editor.tune, accent)}/>
      }
      <path class="axis" d="M0 0H500"/>
      for age in 1..layer_count {
        <text x={F64(age) * doubling_width} y="4" dy="1em">
          "{timing.beats_per_minute(editor.tune.rhythm.bar, F64(age)).to_fixed(0)}"
          <tspan class="unit">" bpm"</tspan>
        </text>
      }
      for layer in Layer.all { <Marker layer={layer}/> }
    </svg>
    <figcaption class="hint">
      "Every hit in a layer's life. Taller is louder, and weak accents go first."
    </figcaption>
  </figure>
}

fn strokes(tune: Tune, accent: Accent) -> Text {
  var path = ""
  for hit in glance.life_story(tune).filter(hit => hit.setting.accent == accent) {
    x = timing.age_at_mileage(tune.gearing(), hit.mileage) * doubling_width
    height = notes.note_for(hit, tune.gearing(), :together).loudness * full_height
    path.add("M{x.to_fixed(1)} 0v-{height.to_fixed(1)}")
  }

  path
}

view Marker(layer: Layer) {
  live age = timing.age_of(layer, player.progress)
  live top = (-timing.volume(@age) * full_height).to_fixed(1)

  <g
    class="marker"
    class.silent={not trick.mix.has(layer)}
    data-layer={layer.name}
    transform="translate({(@age * doubling_width).to_fixed(1)})"
  >
    <line y2={@top}/>
    <circle cy={@top} r="6"/>
  </g>
}
