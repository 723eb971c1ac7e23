// One layer's ring of tables. It slides in from under the windows, and spirals inward as it speeds
// up, so that after one doubling the picture is the same too.
import ../rules/bar { Bar, Place }
import ../rules/glance { Ripple }
import ../rules/layers { Layer }
import ../rules/notes { Mix }
import ../rules/rhythm { Setting }
import ../rules/timing
import ../state/editor
import ../state/player
import ../state/trick
import ./pressing { PressableTable }
import ./tableware { Card, Cloche, TableTop }

// A ring is drawn with a radius of 100, and scaled. At first it's just out of sight.
const first_ring_scale = 5.0
const ring_scale_per_doubling = 0.75

// At this scale, a ring's widest chime is just inside the windows.
const largest_scale_in_view = 3.44

const muted_opacity = 0.2

pub view LayerRing(layer: Layer) {
  live bar = editor.tune.rhythm.bar
  live age = timing.age_of(layer, player.progress)
  live degrees = (timing.turns_at_age(editor.tune.pace, @age) * 360.0).floor_mod(360.0)
  live scale = scale_at(@age) * zoom(trick.mix, player.progress)
  live last_mileage = glance.last_mileage(editor.tune, @age)
  live skipped = glance.skipped_places(editor.tune, @last_mileage)

  <g
    class="ring"
    class.revealed={trick.is_revealed}
    data-layer={layer.name}
    transform="scale({@scale.to_fixed(4)})"
    opacity={opacity(layer, @age, trick.mix).to_fixed(2)}
  >
    <circle class="carpet" r="101"/>
    <circle class="rail" r="114.6"/>
    <g class="turntable" transform="rotate(-{@degrees.to_fixed(2)})">
      for place, setting in editor.tune.rhythm.tables key place {
        <DiningTable
          bar={@bar}
          place={place}
          setting={setting}
          is_skipped={@skipped.has(place)}
          is_reserved={editor.tune.rhythm.reserved == place}
        />
      }
      if player.is_playing and trick.mix.has(layer) {
        for ripple in glance.ripples(editor.tune, @age) key ripple.hit.mileage {
          <Chime bar={@bar} ripple={ripple}/>
        }
      }
    </g>
  </g>
}

fn scale_at(age: F64) -> F64 { first_ring_scale * ring_scale_per_doubling.pow(age) }

// To bring a lone layer into view, all the rings shrink together, so that it covers no other.
fn zoom(mix: Mix, progress: F64) -> F64 {
  :alone(lone) = mix else return 1.0
  min(largest_scale_in_view / scale_at(timing.age_of(lone, progress)), 1.0)
}

fn opacity(layer: Layer, age: F64, mix: Mix) -> F64 {
  match mix {
    :together => brightness(timing.volume(age))
    :alone(lone) if lone == layer => 1.0
    :alone(_) => muted_opacity * brightness(timing.volume(age))
  }
}

// A layer at half volume is still easy to hear, so it's still fully lit.
fn brightness(volume: F64) -> F64 { min((2.0 * volume).sqrt(), 1.0) }

// With more tables than this, they all shrink, to keep their chairs apart.
const most_at_full_size = 18.0

fn table_scale(bar: Bar) -> F64 { min(most_at_full_size / F64(bar.table_count()), 1.0) }

fn table_transform(bar: Bar, place: Place) -> Text {
  count = F64(bar.table_count())
  scale = 0.23 * table_scale(bar)
  "rotate({360.0 * F64(place) / count}) translate(0 -100) scale({scale})"
}

view DiningTable(bar: Bar, place: Place, setting: Setting?, is_skipped: Bool, is_reserved: Bool) {
  <PressableTable place={place} data-table={place + 1} transform={table_transform(bar, place)}>
    if bar.part_at(place) == :on_beat {
      <path class="rug" class.first={place == 0} d="M-80-52q80-14 160 0l-12 108q-68-6-136 0z"/>
    }
    <path class="chairs" d="M-59-15q-7 19 2 38M59-15q7 19-2 38"/>
    if is_skipped { <Cloche/> } else { <TableTop setting={setting}/> }

    // The card doesn't shrink with the tables, or a phone would lose it on the inner rings.
    if is_reserved { <g transform="scale({1.0 / table_scale(bar)})"><Card/></g> }
  </PressableTable>
}

view Chime(bar: Bar, ripple: Ripple) {
  reach = 16.0 * F64(ripple.hit.setting.accent.strength)

  <circle
    class="chime"
    transform={table_transform(bar, ripple.hit.place)}
    r={(52.0 + reach * ripple.spread).to_fixed(1)}
    opacity={(1.0 - ripple.spread).to_fixed(2)}
  />
}
