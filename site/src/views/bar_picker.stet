// The bar's two numbers. They're buttons, since a slider would cut pieces off on its way past.
import ../state/editor

pub view BarPicker(on.choose) {
  live bar = editor.tune.rhythm.bar

  <div class="bar-picker">
    <div class="beat-counts" role="group" aria-labelledby="beats-title">
      <span id="beats-title">"Beats"</span>
      for beats in 2..=7 {
        <button
          class="small"
          aria-label="{beats} beats"
          aria-pressed={@bar.beats == beats}
          on.click={
            editor.set_beats(beats)
            on.choose()
          }
        >
          "{beats}"
        </button>
      }
    </div>
    <div class="table-counts" role="group" aria-labelledby="tables-per-beat-title">
      <span id="tables-per-beat-title">"Tables to a beat"</span>
      for count in 2..=4 {
        <button
          class="small"
          aria-label="{count} tables to a beat"
          aria-pressed={@bar.tables_per_beat == count}
          on.click={
            editor.set_tables_per_beat(count)
            on.choose()
          }
        >
          "{count}"
        </button>
      }
    </div>
  </div>
}
