// The notices, each placed by itself, so that a pile of them can part round the panel's tables.
import browser
import widgets/toasts
import ../rules/placing { Area, Extent }

// It's a port, since measuring would send every page test that shows a notice to Chromium.
pub port Usher {
  // Returns false if there are none.
  place_notices() -> Bool
}

pub view Notices() {
  task place_arrivals {
    loop {
      keep_placed()

      // The first match is the newest notice.
      await Window.wait_for_match(".toast")
    }
  }

  <toasts.ToastList/>
}

// The tables may move while a notice shows, as with a scroll or a new bar.
action keep_placed() {
  restart if running

  while Usher.place_notices() { _ = await Window.next_frame() }
}

pub data WebUsher {}

pub WebUsher is Usher {
  fn place_notices(self) -> Bool {
    notices = document.query_selector_all("div.toast").reversed()
    if notices.is_empty() { return false }

    // The list has no height, and marks the screen's far corner.
    corner = area_of(".toasts")
    screen = Extent { width: corner.right, height: corner.top }
    tables = area_of(".beat")

    // The oldest goes first, so that a new one moves no other.
    var placed = List<Area>()
    for age, notice in notices {
      box = notice.get_bounding_client_rect()
      extent = Extent { width: whole(box.width.ceil()), height: whole(box.height.ceil()) }
      spot = placing.spot_for(extent, screen, tables, placed)
      notice.style.set_property("inset", "{spot.top}px auto auto {spot.left}px")
      notice.style.set_property("z-index", "{age}")

      // A held key can make a hundred refusals, and most of them share a spot.
      if not placed.has(spot) { placed.push(spot) }
    }

    true
  }
}

// The least area that holds every match.
fn area_of(selector: Str) -> Area {
  boxes = document.query_selector_all(selector).map(found => found.get_bounding_client_rect())
  Area {
    left: whole(boxes.map(box => box.left.floor()).min()),
    top: whole(boxes.map(box => box.top.floor()).min()),
    right: whole(boxes.map(box => box.right.ceil()).max()),
    bottom: whole(boxes.map(box => box.bottom.ceil()).max()),
  }
}

fn whole(pixels: F64?) -> Int { pixels?.to_int() else panic("nothing was measured") }
