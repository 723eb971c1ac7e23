// Whether the trick is revealed, and which layer is being heard by itself.
import ../rules/notes { Mix }
import ../rules/timing

pub var is_revealed = false
pub var mix = Mix.together

// The reveal begins with the layer that the ear was already following.
pub fn toggle(progress: F64) {
  @is_revealed = not @is_revealed
  @mix = if @is_revealed { :alone(timing.loudest_layer(progress)) } else { :together }
}

pub fn listen_to(chosen: Mix) { @mix = chosen }
