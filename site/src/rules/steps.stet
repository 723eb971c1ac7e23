// Undo's and Redo's steps: a row of rhythms, oldest first, one of which is on the tables.
import ./notation
import ./rhythm { Rhythm }

// This counts Undo's and Redo's together, and leaves room for the nearest 100 of each.
const most_steps = 200

pub type Steps { rhythms: List<Rhythm>, at: Size }
  claim @at < @rhythms.size <= most_steps + 1

pub fn Steps.new(current: Rhythm) -> Steps { Steps { rhythms: [current], at: 0 } }

pub fn Steps.current(self) -> Rhythm {
  claim @away(0) == result

  @rhythms[@at]
}

pub fn Steps.after_two_undos(self) -> Rhythm? {
  claim @away(-2) == result

  @rhythms.get(@at - 2)
}

pub fn Steps.undo_count(self) -> Int { @at }

pub fn Steps.redo_count(self) -> Int { @rhythms.size - 1 - @at }

// What this many Redos would give, or this many Undos if it's negative.
spec fn Steps.away(self, presses: Int) -> Rhythm? {
  if 0 <= @at + presses < @rhythms.size { @rhythms[@at + presses] } else { none }
}

// Returns false if there's no step to undo.
pub fn Steps.undo(edit self) -> Bool {
  claim result == ((old self).away(-1) is not none)
  claim every n: Int {
    @away(n) == (old self).away(if result { n - 1 } else { n })
  }

  if @undo_count() == 0 { return false }
  @at -= 1
  true
}

// Returns false if there's no step to redo.
pub fn Steps.redo(edit self) -> Bool {
  claim result == ((old self).away(1) is not none)
  claim every n: Int {
    @away(n) == (old self).away(if result { n + 1 } else { n })
  }

  if @redo_count() == 0 { return false }
  @at += 1
  true
}

pub fn Steps.change_to(edit self, next: Rhythm) {
  claim @current() == next
  claim if next == (old self).current() {
    identical(self, old self)
  } else {
    @away(1) is none and every n in 1..=200 { @away(-n) == (old self).away(1 - n) }
  }

  if next == @current() { return }
  @rhythms.truncate(@at + 1)
  @offer(next)
  @at += 1
}

// Makes `next` what Redo gives first, ahead of the steps that it already has.
pub fn Steps.offer(edit self, next: Rhythm) {
  claim if (old self).away(0) == next or (old self).away(1) == next {
    identical(self, old self)
  } else {
    @away(1) == next
      and every n in 0..=100 { @away(-n) == (old self).away(-n) }
      and every n in 2..=100 { @away(n) == (old self).away(n - 1) }
  }

  if next == @current() or @rhythms.get(@at + 1) == next { return }
  if @rhythms.size > most_steps { _ = @forget_farthest() }
  @rhythms.insert(@at + 1, next)
}

// Returns false if there's no step to forget.
pub fn Steps.forget_farthest(edit self) -> Bool {
  if @rhythms.size == 1 { return false }
  if @undo_count() > @redo_count() {
    @rhythms.remove(0)
    @at -= 1
  } else {
    @rhythms.truncate(@rhythms.size - 1)
  }

  true
}

// The number of Undo's steps and then all the rhythms, joined by dots.
pub fn Steps.write(self) -> Text { "{@at}.{@rhythms.map(notation.write).join(".")}" }

pub fn Steps.parse(text: Str) -> Steps? {
  (number, some(rest)) = text.cut('.') else return none
  at = try Size.of(try number.to_int())
  var rhythms = List<Rhythm>()
  for written in rest.split('.') { rhythms.push(try notation.parse(written)) }
  if not (at < rhythms.size <= most_steps + 1) { return none }
  Steps { rhythms, at }
}
