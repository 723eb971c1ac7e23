// Ways to take the tune out of the restaurant.
import browser
import icons { Icon }
import router
import widgets/toasts
import ../rules/ticket
import ../state/editor

action copy_link() {
  skip if running

  query: Href = "?tune={ticket.write(editor.tune)}"
  (page_address, _) = window.location.href.cut('#').0.cut('?')
  if await Clipboard.write("{page_address}{query}") {
    toasts.show("Link copied. It opens with the trick hidden.", kind: :success)
  } else {
    router.replace(query)
    toasts.show("This browser wouldn't copy it, so the link is in the address bar.")
  }
}

pub view Takeaway() {
  <footer class="takeaway">
    <button class="ghost small" on.click={copy_link()}>
      <Icon name={icons.link}/>"Copy a link"
    </button>
  </footer>
}
