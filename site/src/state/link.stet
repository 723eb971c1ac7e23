// A friend's link: the tune that's in the address, and how far that has become your own.
import router
import ../rules/rhythm { Rhythm }
import ../rules/score { Tune }
import ../rules/ticket
import ./tell

type Standing =
  // The tune on the tables is your own, and there's nothing to say about a link.
  | settled
  // The tune is the link's. It's kept in the address, and not saved.
  | borrowed
  // You've changed the link's tables, which had this rhythm, and the browser has yet to save that.
  | adopted(Rhythm)

var standing = Standing.settled

pub live is_borrowed = @standing is :borrowed

pub fn query_for(tune: Tune) -> Href { "?tune={ticket.write(tune)}" }

pub fn put_in_address(tune: Tune) { router.replace(query_for(tune)) }

// Otherwise a reload would bring the link's tune back.
pub fn clear_address() {
  if router.query("tune") is not none { router.replace("./") }
}

// Returns the tune in the address, unless it's unreadable or just the same as your own.
pub fn borrow(own: Tune) -> Tune? {
  linked = ticket.parse(try router.query("tune")) else {
    tell.link_unreadable()
    return none
  }

  if linked == own { return none }
  @standing = :borrowed
  linked
}

pub fn give_back() { @standing = :settled }

pub fn adopt(linked: Rhythm) { @standing = :adopted(linked) }

// A save ends an adoption. If there was one, this returns the rhythm that the link had.
pub fn settle_adoption() -> Rhythm? {
  :adopted(linked) = copy @standing else return none
  @standing = :settled
  linked
}
