.cloth { stroke: #c79a55; stroke-width: 4 }
.cloth.strong { fill: #fff6e0 }
.cloth.medium { fill: #e6d3b3 }
.cloth.soft { fill: #bda78c }
.cloth.bare { fill: #2b1a22; stroke-opacity: 0.35 }

.candlelight { fill: #ffb454; opacity: 0.16 }
.candle { fill: #ffd48a }

.piece { stroke: #33202b; stroke-width: 2.5; stroke-linecap: round; stroke-linejoin: round }

.reserved { fill: #e3122c; stroke: #fff; stroke-width: 4 }
.reserved .rim { fill: none; stroke: #ff2740; stroke-width: 14 }
.reserved path { fill: none; stroke-width: 6; stroke-linecap: round; stroke-linejoin: round }
