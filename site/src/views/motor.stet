// How hard the room accelerates, and how crowded a layer may get.
import ../rules/layers { Pace }
import ../rules/thinning
import ../state/editor

pub view Motor() {
  <section class="panel motor" aria-label="The motor">
    <div>
      <span id="pace-title">"Doubles its speed every"</span>
      <div class="paces" role="group" aria-labelledby="pace-title">
        for pace in Pace.all {
          <button
            class="small"
            aria-pressed={editor.tune.pace == pace}
            on.click={editor.set_pace(pace)}
          >
            "{pace.seconds} s"
          </button>
        }
      </div>
    </div>
    <label>
      <span>"Thins a layer to " <b>"{editor.tune.limit} hits a second"</b></span>
      <input
        type="range"
        min={thinning.lowest_limit}
        max={thinning.highest_limit}
        value={editor.tune.limit}
        on.input={editor.set_limit(value)}
      />
      <span class="hint">"That's an average over a turn."</span>
    </label>
  </section>
}
