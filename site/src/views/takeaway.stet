// Ways to take the tune out of the restaurant.
import browser
import icons { Icon }
import worker
import widgets/toasts
import ../rules/recording
import ../state/editor
import ../state/link
import ./about { About }

action copy_link() {
  skip if running

  tune = editor.tune
  (page_address, _) = window.location.href.cut('#').0.cut('?')
  if await Clipboard.write("{page_address}{link.query_for(tune)}") {
    toasts.show("Link copied. It opens with the trick hidden.", kind: :success)
  } else {
    link.put_in_address(tune)
    toasts.show("This browser wouldn't copy it, so the link is in the address bar.")
  }
}

// Mixing a loop can take longer than the speaker's queue lasts, so a worker does it.
action download_loop() {
  skip if running

  tune = editor.tune
  bytes = await worker.run(() => recording.wav(recording.loop_of(tune))) else {
    toasts.show("The loop couldn't be made. Check your connection, and try again.", kind: :error)
    return
  }

  Files.download(File([bytes], "ever-faster.wav", type: "audio/wav"))
  toasts.show("Play it on repeat, and it never stops speeding up.", kind: :success)
}

pub view Takeaway() {
  <footer class="takeaway">
    <button class="ghost small" on.click={copy_link()}>
      <Icon name={icons.link}/>"Copy a link"
    </button>
    <button
      class="ghost small"
      disabled={editor.tune.rhythm.piece_count() == 0}
      aria-busy={download_loop.running}
      on.click={download_loop()}
    >
      <Icon name={icons.download}/>"Download a loop"
    </button>
    <About/>
  </footer>
}
