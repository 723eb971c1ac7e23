// A generated rhythm has one card at most, so this lets a test try them all.
import ./rhythm { Rhythm }

// The rhythm with no card, and then with one on each table that can have it.
pub fn with_each_card(rhythm: Rhythm) -> List<Rhythm> {
  strengths = rhythm.tables.map(setting => setting?.accent.strength else 0)
  var found: List<Rhythm> = [Rhythm { ..rhythm, reserved: none }]
  for place, strength in strengths {
    if strength > 0 and strength == strengths.max() {
      found.push(Rhythm { ..rhythm, reserved: place })
    }
  }

  found
}
