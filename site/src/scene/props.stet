// The furniture. Each piece is placed from the left end of its room's floor, so up is negative.

pub view Bunk(x: Int, tier: Int = 0) {
  <g transform="translate({x} {-28 * tier})">
    <path class="dark-wood" d="M 0 0 v -28 h 3 v 16 h 50 v -16 h 3 v 28 h -3 v -6 h -50 v 6 Z"/>
    <rect class="linen" x="3" y="-16" width="50" height="5" rx="2"/>
    <rect class="linen" x="4" y="-20" width="12" height="5" rx="2.5"/>
  </g>
}

pub view Table(x: Int, width: Int, cloth: Literal = "wood") {
  <path class="dark-wood" d="M {x + 3} 0 v -18 h 3 v 18 Z M {x + width - 6} 0 v -18 h 3 v 18 Z"/>
  <rect class={cloth} x={x} y="-22" width={width} height="6" rx="1"/>
}

pub view Armchair(x: Int, cloth: Literal = "red") {
  <g transform="translate({x})">
    <path class={cloth} d="M 3 -3 v -22 q 0 -7 9 -7 t 9 7 v 22 Z"/>
    <path class={cloth} d="M 0 -2 v -14 q 2.5 -4 5 0 v 4 h 14 v -4 q 2.5 -4 5 0 v 14 Z"/>
  </g>
}

pub view Crate(x: Int, size: Int, y: Int = 0) {
  <rect class="pine" x={x} y={y - size} width={size} height={size}/>
  <path
    class="line"
    d="M {x + 3} {y - 3} v {6 - size} h {size - 6} v {size - 6} Z l {size - 6} {6 - size}"
  />
}

pub view Barrel(x: Int) {
  <path class="wood" d="M {x + 3} 0 q -6 -14 0 -28 h 16 q 6 14 0 28 Z"/>
  <path class="line" d="M {x + 1} -7 h 20 M {x + 1} -21 h 20"/>
}

pub view Sack(x: Int, y: Int = 0) {
  <path class="sacking" d="M {x + 2} {y} q -6 -12 6 -19 l -3 -5 h 10 l -3 5 q 12 7 6 19 Z"/>
}

pub view Porthole(x: Int) {
  <circle class="brass" cx={x} cy="-62" r="12"/>
  <circle class="window" cx={x} cy="-62" r="9"/>
}

pub view Windows(x: Int, count: Int) {
  for i in 0..count {
    <path class="window" d="M {x + 30 * i} -30 v -38 q 0 -13 13 -13 t 13 13 v 38 Z"/>
    <path class="line" d="M {x + 30 * i} -62 h 26 m -13 -19 v 51"/>
  }
}

pub view Painting(x: Int, paint: Literal, y: Int = -74) {
  <rect class="brass" x={x} y={y} width="22" height="26"/>
  <rect class={paint} x={x + 3} y={y + 3} width="16" height="20"/>
  <path class="linen" d="M {x + 5} {y + 23} q 0 -6 4 -7 a 4 4 0 1 1 4 0 q 4 1 4 7 Z"/>
}

pub view Palm(x: Int, size: F64 = 1.0) {
  <g transform="translate({x}) scale({size})">
    <path
      class="green"
      d="M 0 -12 q -2 -26 -20 -22 q 12 2 20 22 q -2 -38 -12 -40 q 10 14 12 40 q 0 -36 12 -42 q -8 16 -12 42 q 4 -28 21 -24 q -13 3 -21 24 Z"
    />
    <path class="red" d="M -5 0 l -3 -13 h 16 l -3 13 Z"/>
  </g>
}

// A shelf of books, jars or tins.
pub view Shelf(x: Int, y: Int, count: Int, width: Int = 5) {
  for i in 0..count {
    height = 9 + (i * 7 - y) % 5
    paint: HtmlName = match (i * i + i / 2 - y) % 4 {
      0 => "red"
      1 => "blue"
      2 => "brass"
      else => "green"
    }

    <rect class={paint} x={x + 2 + i * width} y={y - height} width={width - 1} height={height}/>
  }
  <rect class="dark-wood" x={x} y={y} width={count * width + 3} height="2.5"/>
}

pub view Wheel(x: Int, y: Int, radius: Int, paint: Literal = "brass", turns: Bool = false) {
  <g transform="translate({x} {y})">
    <g class.turning={turns}>
      for angle in [0, 45, 90, 135] {
        <rect
          class={paint}
          x="-1"
          y={-radius - 3}
          width="2"
          height={2 * radius + 6}
          transform="rotate({angle})"
        />
      }
      <circle class="rim" r={radius}/>
      <circle class={paint} r="3"/>
    </g>
  </g>
}

pub view Dial(x: Int, y: Int) {
  <circle class="brass" cx={x} cy={y} r="6.5"/>
  <circle class="linen" cx={x} cy={y} r="4.5"/>
  <path class="line" d="M {x} {y} l 2.5 -3"/>
}

pub view Coil(x: Int) {
  for i in 0..4 {
    <rect class="sacking" x={x + i} y={-4 - 4 * i} width={26 - 2 * i} height="4" rx="2"/>
  }
}

pub view Pigeon(x: Int, y: Int) {
  <path
    class="linen"
    d="M {x - 7} {y - 5} l 7 -1 a 2.5 2.5 0 1 1 4.5 -1 l 2 1 l -2 1 q 0 5 -5 5 Z"
  />
}

pub view Chandelier(x: Int) {
  <path class="line" d="M {x} -86 v 14 m -14 -6 q 0 7 14 7 t 14 -7"/>
  for offset in [-14, 0, 14] { <circle class="flame" cx={x + offset} cy="-79" r="2.5"/> }
}

pub view Railing() {
  <path class="truss" d="M 0 -102 l 40 74 l 40 -74 l 40 74 l 40 -74"/>
  <path class="rail" d="M 0 -28 h 160 M 0 -14 h 160 M 40 -28 v 28 M 80 -28 v 28 M 120 -28 v 28"/>
}
