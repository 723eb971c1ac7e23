// Where a notice goes, in whole pixels from the screen's top left corner.

pub data Extent { width: Int, height: Int }

pub data Area { left: Int, top: Int, right: Int, bottom: Int }

// The space that's left at the screen's edge, and between notices, if there's room.
const margin = 16
const gap = 8

fn Extent.at(self, left: Int, top: Int) -> Area {
  Area { left, top, right: left + @width, bottom: top + @height }
}

fn Area.is_on(self, screen: Extent) -> Bool {
  0 <= @left and @right <= screen.width and 0 <= @top and @bottom <= screen.height
}

// How far it would have to move to be clear of the other.
fn Area.depth_in(self, other: Area) -> Int {
  across = min(@right - other.left, other.right - @left)
  down = min(@bottom - other.top, other.bottom - @top)
  max(min(across, down), 0)
}

// The spots to try, from the best: stacked up from the foot of the screen, then down from its top,
// and then hard against its edges. Each is tried on the right before the left.
fn spots(notice: Extent, screen: Extent, others: [Area]) -> List<Area> {
  (last_left, last_top) = (screen.width - notice.width, screen.height - notice.height)
  above = others.map(other => other.top - gap - notice.height)
  below = others.map(other => other.bottom + gap)
  tops = [last_top - margin] + above + [margin] + below
  tidy = [last_left - margin, margin].flat_map(left => tops.map(top => notice.at(left, top)))
  tidy + [
    notice.at(last_left, last_top),
    notice.at(last_left, 0),
    notice.at(0, last_top),
    notice.at(0, 0),
  ]
}

// It would rather lie over the other notices than over the tables.
pub fn spot_for(notice: Extent, screen: Extent, tables: Area, others: [Area]) -> Area {
  claim result.right - result.left == notice.width and result.bottom - result.top == notice.height
  claim if notice.width <= screen.width and notice.height <= screen.height {
    fits(notice, result.left, result.top, screen)
  }

  // If there's anywhere at all on the screen that's clear of the tables, it's clear of them.
  claim every left: Int, top: Int {
    if fits(notice, left, top, screen) and misses(notice, left, top, tables) {
      misses(notice, result.left, result.top, tables)
    }
  }

  best = spots(notice, screen, others)
    .filter(spot => spot.is_on(screen))
    .min_by(spot => (spot.depth_in(tables), others.count(other => spot.depth_in(other) > 0)))
  best else notice.at(0, 0)
}

spec fn fits(notice: Extent, left: Int, top: Int, screen: Extent) -> Bool {
  0 <= left <= screen.width - notice.width and 0 <= top <= screen.height - notice.height
}

spec fn misses(notice: Extent, left: Int, top: Int, tables: Area) -> Bool {
  left + notice.width <= tables.left
    or tables.right <= left
    or top + notice.height <= tables.top
    or tables.bottom <= top
}
