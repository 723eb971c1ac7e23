// A table seen from above, with a radius of 50 round the origin.
import ../rules/rhythm { Accent, Piece, Setting }

table size(accent: Accent) -> F64 {
  :soft   => 0.58
  :medium => 0.8
  :strong => 1.05
}

pub view TableTop(setting: Setting?) {
  if setting is some(laid) {
    <circle class="cloth {laid.accent.name}" r="50"/>
    <g transform="scale({size(laid.accent)})"><Tableware piece={laid.piece}/></g>
  } else {
    <circle class="cloth bare" r="50"/>
    <circle class="candlelight" r="13"/>
    <circle class="candle" r="4"/>
  }
}

pub view Tableware(piece: Piece) {
  <g class="piece" data-piece={piece.name}>
    match piece {
      :plate => {
        <circle r="35" fill="#2f5aa8"/>
        <circle r="29" fill="none" stroke="#fff" stroke-dasharray="0.1 7.49" stroke-width="3"/>
        <circle r="23" fill="#fff" stroke="none"/>
        <circle r="16" fill="none" stroke="#c3d0ea"/>
      }
      :saucer => {
        <ellipse cy="17" rx="35" ry="11" fill="#2f8f78"/>
        <path d="M19-12c19-5 18 19-3 18" fill="none" stroke-width="4"/>
        <path d="M-22-17c0 24 9 35 22 35s22-11 22-35z" fill="#6fd0b4"/>
        <ellipse cy="-17" rx="22" ry="6" fill="#6b3d22"/>
      }
      :tumbler => {
        <path d="M-23-28h46l-4 56h-38z" fill="#eef7fb"/>
        <path d="M-21.5-7h43l-2 28h-39z" fill="#e58a22"/>
        <path d="M-11-12l17-4 4 17-17 4z" fill="#fff" fill-opacity="0.8"/>
      }
      :wine => {
        <path d="M-15-36h30c9 23 7 43-15 43s-24-20-15-43z" fill="#eef7fb"/>
        <path d="M-20-17h40c1 14-5 24-20 24s-21-10-20-24z" fill="#b3203f"/>
        <path d="M0 7v27m-14 1h28" stroke-width="4"/>
      }
      :flute => {
        <path d="M-10-39h20c3 28 0 52-10 52s-13-24-10-52z" fill="#eef7fb"/>
        <path d="M-11-26h22c1 22-3 39-11 39s-12-17-11-39z" fill="#f5c93a"/>
        <path d="M0 13v23m-11 1h22" stroke-width="4"/>
        <path d="M20-27h.1M26-16h.1M-21-20h.1" stroke="#c9951a" stroke-width="5"/>
      }
    }
  </g>
}

// A table whose piece has been covered up, so that the spoon passes it by.
pub view Cloche() {
  <g class="cloche">
    <circle class="cloth bare" r="50"/>
    <circle cy="-21" r="6" fill="#c8cddc"/>
    <path d="M-31 14a31 31 0 0 1 62 0z" fill="#8e95ab"/>
    <path
      d="M-36 16h72M-21 6a23 23 0 0 1 13-14"
      fill="none"
      stroke="#d5d9e6"
      stroke-width="5"
      stroke-linecap="round"
    />
  </g>
}

// The "Reserved" card, at a table's near edge. A small ring's is only a few pixels wide, so the
// table gets a rim to match.
pub view Card() {
  <g class="reserved">
    <circle class="rim" r="46"/>
    <rect x="-33" y="11" width="66" height="40" rx="5"/>
    <path d="M-9 43v-24h10a7 7 0 0 1 0 14h-10m10 0l9 10"/>
  </g>
}
