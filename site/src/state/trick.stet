// Whether the trick is revealed, and which layer is being heard by itself.
import ../rules/layers { Layer }
import ../rules/notes { Mix }

pub var is_revealed = false
pub var mix = Mix.together

pub fn give_away(first: Layer) {
  @is_revealed = true
  @mix = :alone(first)
}

pub fn conceal() {
  @is_revealed = false
  @mix = :together
}

pub fn listen_to(chosen: Mix) { @mix = chosen }
