// A press on a table in the room, from start to finish.
//
// A moving table has gone before a tap ends, so the pointerdown says which table it is. But that
// may begin a scroll, so the mousedown says whether it's pressed. It comes at once for a mouse, and
// only after a tap for a finger.
import ../rules/bar { Place }
import ../state/hand

// The table that a finger or a mouse last came down on, until it's pressed.
var landed_on: Place? = none

// The empty handler has a phone count a near miss as landing here.
pub view PressableTable(place: Place, children: view(), ...g) {
  <g class="dining-table" ... on.pointerdown={@landed_on = place} on.mousedown={}>children()</g>
}

pub view PressableRoom(children: view(), ...div) {
  // A swipe or a right click leaves a landing that's never pressed. The next tap mustn't press it,
  // even one that lands outside the room, on a notice that then moves off it.
  task forget_landing {
    loop {
      await Window.wait_for_press_outside(".dining-table")
      @landed_on = none
    }
  }

  <div ... on.mousedown={if event.button == 0 { press_where_landed() }}>
    children()
  </div>
}

fn press_where_landed() {
  if @landed_on.take() is some(place) { hand.press(place) }
}
