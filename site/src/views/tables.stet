// The tables laid out flat, where they hold still to be set.
import icons { Icon }
import ../rules/bar { Bar, Place }
import ../rules/menu { Dish }
import ../rules/rhythm { Piece, Rhythm, Setting }
import ../state/editor
import ../state/hand
import ./bar_picker { BarPicker }
import ./tableware { Card, TableTop }

pub view Tables() {
  // The ready-made buttons are below the tables, so choosing one mustn't change their height. They
  // always have room for any dish, and keep a taller bar's until a bar is chosen by hand.
  var rows_kept = rows_for_any_dish
  live rows = max(@rows_kept, row_count(editor.tune.rhythm.bar))

  <section class="panel" aria-labelledby="tables-title">
    <header>
      <h2 id="tables-title">"Set the tables"</h2>
      <History/>
    </header>
    <Tray/>
    <BarPicker on.choose={@rows_kept = rows_for_any_dish}/>
    <TablesByBeat rhythm={editor.tune.rhythm} rows={@rows}/>
    <p class="hint">
      match hand.holding {
        :piece(
          piece
        ) => "Press a table to lay a {piece.label.lower_ascii()}. Press again to soften it, until it's gone."
        :nothing => "Press a table to clear it."
        :card => "Press a table to keep its piece uncovered. Press again to take the card off."
      }
    </p>
    <p class="sr-only reservation" role="status">
      if editor.tune.rhythm.reserved is some(place) {
        "Table {place + 1} is reserved."
      } else {
        "No table is reserved."
      }
    </p>
    <Menu on.choose={@rows_kept = @rows}/>
  </section>
}

view History() {
  <div>
    <button
      class="ghost icon small"
      aria-label="Undo"
      disabled={not editor.can_undo}
      on.click={editor.step_back()}
    >
      <Icon name={icons.undo_2}/>
    </button>
    <button
      class="ghost icon small"
      aria-label="Redo"
      disabled={not editor.can_redo}
      on.click={editor.step_forward()}
    >
      <Icon name={icons.redo_2}/>
    </button>
    <button class="ghost small" on.click={editor.clear()}>"Clear all"</button>
  </div>
}

view Tray() {
  <div class="tray" role="group" aria-label="What to lay">
    for piece in Piece.all {
      <button
        class="plain"
        aria-pressed={hand.holding == :piece(piece)}
        on.click={hand.pick_up(:piece(piece))}
      >
        <Picture setting={Setting { piece, accent: :strong }}/>
        <span>{piece.label}</span>
      </button>
    }
    <button class="plain" aria-pressed={hand.holding == :nothing} on.click={hand.pick_up(:nothing)}>
      <Picture setting={none}/>
      <span>"Nothing"</span>
    </button>
    <button
      class="plain"
      aria-label="Reserved card"
      aria-pressed={hand.holding == :card}
      on.click={hand.pick_up(:card)}
    >
      <Picture setting={none} is_reserved={true}/>
      <span>"Reserved"</span>
    </button>
  </div>
}

const most_tables_in_row = 8

// Whole beats go in as few rows as will hold them, and those are as even as they can be.
fn row_count(bar: Bar) -> Int { bar.beats.ceil_div(most_tables_in_row / bar.tables_per_beat) }

fn beats_in_row(bar: Bar) -> Int { bar.beats.ceil_div(row_count(bar)) }

const rows_for_any_dish = 2

expect Dish.all.map(dish => row_count(dish.rhythm().bar)).max() == rows_for_any_dish

view TablesByBeat(rhythm: Rhythm, rows: Int) {
  size = rhythm.bar.tables_per_beat

  <div
    class="tables"
    style.--rows={rows}
    style.--columns={beats_in_row(rhythm.bar)}
    style.--tables-per-beat={size}
  >
    for beat in 0..rhythm.bar.beats {
      <div class="beat" role="group" aria-label="Beat {beat + 1}">
        for place in beat * size..(beat + 1) * size {
          <TableButton
            place={place}
            setting={rhythm.tables[place]}
            is_reserved={rhythm.reserved == place}
          />
        }
      </div>
    }
  </div>
}

view TableButton(place: Place, setting: Setting?, is_reserved: Bool) {
  card = if is_reserved { ", reserved" } else { "" }

  <button
    class="plain"
    data-table={place + 1}
    aria-label="Table {place + 1}: {describe(setting)}{card}"
    on.click={hand.press(place)}
  >
    <Picture setting={setting} is_reserved={is_reserved}/>
    <span>"{place + 1}" <b>{"•".repeat(setting?.accent.strength else 0)}</b></span>
  </button>
}

fn describe(setting: Setting?) -> Text {
  laid = setting else return "bare"
  "{laid.accent.name} {laid.piece.label.lower_ascii()}"
}

view Picture(setting: Setting?, is_reserved: Bool = false) {
  <svg viewBox="-53 -53 106 106" aria-hidden="true">
    <TableTop setting={setting}/>
    if is_reserved { <Card/> }
  </svg>
}

view Menu(on.choose) {
  fn order(dish: Dish) {
    on.choose()
    editor.serve(dish.rhythm())
  }

  <div class="dishes" role="group" aria-label="Ready-made rhythms">
    for dish in Dish.all {
      <button
        class="small"
        aria-pressed={editor.tune.rhythm == dish.rhythm()}
        on.click={order(dish)}
      >
        {dish.label}
      </button>
    }
    <button class="small" on.click={editor.serve_surprise()}>
      <Icon name={icons.dices}/>"Surprise me"
    </button>
  </div>
}
