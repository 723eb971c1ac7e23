// The reveal: each layer by name, to be heard one at a time.
import ../rules/glance
import ../rules/layers { Layer }
import ../rules/notes { Mix }
import ../rules/timing
import ../state/editor
import ../state/player
import ../state/trick
import ./life_chart { LifeChart }

pub view RevealSwitch() {
  <label class="reveal-switch">
    <input
      type="checkbox"
      role="switch"
      checked={trick.is_revealed}
      on.change={trick.toggle(player.progress)}
    />
    "Reveal the trick"
  </label>
}

fn hear(mix: Mix) {
  trick.listen_to(mix)
  player.play()
}

pub view Explainer() {
  <section class="panel" aria-labelledby="trick-title">
    <header>
      <h2 id="trick-title">"Pick a layer"</h2>
      <button class="small" aria-pressed={trick.mix == :together} on.click={hear(:together)}>
        "Hear all five"
      </button>
    </header>
    <div class="layers" role="group" aria-labelledby="trick-title">
      for layer in Layer.all { <LayerButton layer={layer}/> }
    </div>
    <p class="story">
      match trick.mix {
        :together => "Each layer runs at exactly twice the speed of the one behind it. After {editor.tune.pace.seconds} seconds, each has taken the next one's place, and you're back where you began."
        :alone(layer) => {
          <b data-layer={layer.name}>"You're hearing only {layer.label}. "</b>
          {chapter(layer.ring_after(timing.whole_doublings(player.progress)))}
        }
      }
    </p>
    <LifeChart/>
  </section>
}

table chapter(ring: layers.Ring) -> Str {
  0    => "It has slipped in at a crawl. It's turned up here, but among the others you'd never notice it arrive."
  1    => "It's gathering speed and getting louder, at half the tempo that you'd be tapping along to."
  2    => "It's the loudest now, so it's the one that your ear follows. Stay with it, and hear where the rush goes."
  3    => "It's getting too fast to follow, and is fading. Your ear would be moving to the layer behind it."
  else => "It's racing off into silence, so it's turned up here. Next it starts again as the slowest."
}

view LayerButton(layer: Layer) {
  live age = timing.age_of(layer, player.progress)
  live volume = if trick.mix.has(layer) { trick.mix.volume(@age) } else { timing.volume(@age) }
  live last_mileage = glance.last_mileage(editor.tune, @age)
  live laid = editor.tune.rhythm.piece_count()
  live kept = @laid - glance.skipped_places(editor.tune, @last_mileage).size

  <button
    class="plain"
    data-layer={layer.name}
    aria-pressed={trick.mix == :alone(layer)}
    on.click={hear(:alone(layer))}
  >
    <b>{layer.label}</b>
    <span class="tempo">
      "{timing.beats_per_minute(editor.tune.rhythm.bar, @age).to_fixed(0)} bpm"
    </span>
    <small class="volume">"{(100.0 * @volume).to_fixed(0)}% loud"</small>
    <small class="kept">"{@kept}/{@laid} hits"</small>
  </button>
}
