import icons { Icon }
import ./rules/speedometer
import ./state/editor
import ./state/keys
import ./state/player
import ./state/speaker { Speaker, WebSpeaker }
import ./state/trick
import ./views/explainer { Explainer, RevealSwitch }
import ./views/motor { Motor }
import ./views/notices { Notices, Usher, WebUsher }
import ./views/room { Legend, Room }
import ./views/tables { Tables }
import ./views/takeaway { Takeaway }

with Speaker = WebSpeaker {}, Usher = WebUsher {}

view Page() {
  <main class="dark restaurant" on.keydown={keys.press(event)}>
    <header>
      <h1>"The " <em>"Ever Faster"</em> " Restaurant"</h1>
      <p>"A rhythm that speeds up all night, and never gets any faster."</p>
    </header>
    <div class="stage"><Room/><Legend/></div>
    <div class="controls">
      <div class="transport">
        <PlayButton/>
        <RevealSwitch/>
        <p class="speedometer">
          if player.progress > 0.0 {
            {speedometer.reading(editor.tune.rhythm.bar, player.progress)}
          } else {
            "Turn your sound on, and try to tap along."
          }
        </p>
      </div>
      if trick.is_revealed { <Explainer/> }
      <Tables/>
      <Motor/>
      <Takeaway/>
    </div>
    <Notices/>
  </main>
}

view PlayButton() {
  <button class="primary play" on.click={player.toggle()}>
    if player.is_playing {
      <Icon name={icons.pause}/>
      "Pause"
    } else {
      <Icon name={icons.play}/>
      "Start the room"
    }
  </button>
}
