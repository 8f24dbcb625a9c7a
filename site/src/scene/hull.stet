// The outside of the ship, and the gas cells that show through the cut in its skin.

const skin = "M 1080 0 C 1080 -150 820 -305 300 -305 H -150 C -600 -305 -930 -150 -1110 -14 V 14"
  + " C -930 190 -620 300 -150 300 H 300 C 820 300 1080 150 1080 0 Z"

const cut = "M 880 20 C 880 -130 700 -268 280 -268 H -150 C -560 -268 -870 -130 -870 30"
  + " C -870 160 -720 246 -560 246 H 560 C 740 246 880 150 880 20 Z"

pub view Hull() {
  <defs>
    <linearGradient id="canvas" x2="0" y2="1">
      <stop offset="0" stop-color="#fffaf0"/>
      <stop offset="0.5" stop-color="#eadcc0"/>
      <stop offset="1" stop-color="#b9a483"/>
    </linearGradient>
    <radialGradient id="gas" cx="0.35" cy="0.3" r="0.9">
      <stop offset="0" stop-color="#f6d9a0"/>
      <stop offset="1" stop-color="#b9793f"/>
    </radialGradient>
    <clipPath id="skin"><path d={skin}/></clipPath>
    <clipPath id="cut"><path d={cut}/></clipPath>
  </defs>
  <g class="hull">
    <Fins/>
    <path class="outline" fill="url(#canvas)" d={skin}/>
    <Markings/>
    <path class="hollow" d={cut}/>
    <GasCells/>
    <path class="cut-edge" d={cut}/>
    <Gondola/>
  </g>
}

view Fins() {
  for side in [1, -1] {
    <g transform="scale(1 {side})">
      <path class="fin outline" d="M -600 -220 C -740 -300 -860 -335 -1010 -335 V -60 Z"/>
      <path
        class="rudder outline"
        d="M -1010 -335 H -1075 Q -1105 -335 -1105 -300 V -30 L -1010 -60 Z"
      />
      <path
        class="seam"
        d="M -930 -331 V -120 M -850 -318 V -150 M -770 -294 V -180 M -1105 -250 h 95 M -1105 -165 h 95 M -1105 -85 h 95"
      />
    </g>
  }
  <path class="pennant" d="M -1108 0 q -25 -16 -45 -4 t -42 0 q 22 18 42 12 t 45 0 Z"/>
}

view Markings() {
  <g clip-path="url(#skin)">
    for bulge in [-370, -280, -150, 150, 280, 370] {
      <path class="seam" d="M -1110 0 C -700 {bulge} 900 {bulge} 1080 0"/>
    }
    for x in -1000..1000 by 160 {
      <path class="seam" d="M {x + 40} -310 q {x / 20} 310 0 620"/>
    }
    <path class="fin" d="M 1010 -150 q 26 150 0 300 H 1100 V -150 Z"/>
    <path class="stripe" d="M 992 -150 q 26 150 0 300"/>
  </g>
  <path class="brass outline" d="M 1078 -13 l 42 13 l -42 13 Z"/>
  <text class="ship-name" x="75" y="-277">"H A L C Y O N"</text>
}

view GasCells() {
  <g clip-path="url(#cut)">
    for x in -880..880 by 160 {
      <path class="girder" d="M {x - 80} -280 v 540 l 160 -135 l -160 -135 l 160 -135 l -160 -135"/>
    }
    for x in -720..800 by 160 {
      // The cells are lower toward the ends, where the hull narrows.
      top = -262 + x * x * x.abs() / 3_000_000
      bottom = if x.abs() > 700 { -12 } else { -118 }
      <rect
        class="outline"
        fill="url(#gas)"
        x={x - 74}
        y={top}
        width="148"
        height={bottom - top}
        rx="44"
      />
      <path
        class="netting"
        d="M {x - 18} {top} Q {x - 62} {(top + bottom) / 2} {x - 18} {bottom} M {x + 18} {top} Q {x + 62} {(top + bottom) / 2} {x + 18} {bottom} M {x} {top} V {bottom}"
      />
    }
  </g>
}

view Gondola() {
  <path class="fin outline" d="M -540 246 H 560 Q 566 348 470 352 H -450 Q -530 350 -540 246 Z"/>
  <path class="window outline" d="M 494 258 H 546 Q 544 296 530 314 H 494 Z"/>
  <path class="stripe" d="M -470 342 H 480"/>
  <path class="iron outline" d="M -520 296 l -70 8 v 12 l 84 10 Z"/>
  <g transform="translate(-594 310)">
    <ellipse class="propeller" rx="7" ry="52"/>
    <circle class="brass outline" r="8"/>
  </g>
}
