// Whether the room is turning, and how far it has got.
import ./editor

pub var is_playing = false
pub var progress = 0.0

pub fn toggle() { @is_playing = not @is_playing }

task turn {
  run while @is_playing

  var last_frame = await Window.next_frame()
  loop {
    now = await Window.next_frame()
    @progress += (now - last_frame) / 1000.0 / F64(editor.tune.pace.seconds)
    last_frame = now
  }
}
