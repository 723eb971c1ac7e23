// The keyboard's shortcuts. Space is left alone, since it presses whichever button has the focus.
import widgets/shortcuts { Command }
import ./editor
import ./player
import ./trick

pub type Shortcut = play | give_away | step_back | step_forward

pub const commands: List<Command<Shortcut>> = [
  Command { id: :play, label: "Start or pause", keys: "p" },
  Command { id: :give_away, label: "Reveal or hide the trick", keys: "r" },
  Command { id: :step_back, label: "Undo", keys: "mod+z" },
  Command { id: :step_forward, label: "Redo", keys: "mod+shift+z" },
]

var listener = shortcuts.Listener()

pub fn press(event: KeyEvent) {
  shortcut = @listener.press(event, commands) else return
  match shortcut {
    :play | :give_away if event.repeat => {}
    :play => player.toggle()
    :give_away => trick.toggle(player.progress)
    :step_back => editor.step_back()
    :step_forward => editor.step_forward()
  }
}
