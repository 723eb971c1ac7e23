// An usher for the page tests that don't look at where a notice is, so that they need no layout.
import ../views/notices { Usher }

pub data IdleUsher {}

pub IdleUsher is Usher {
  fn place_notices(self) -> Bool { false }
}
