// Drawings of the people and the cargo. Each stands on the origin and faces right.
import ../rules/manifest { Cargo, Person }

type Hat = bare | peaked | toque | flat_cap | top_hat | brimmed | bun | beret

data Look {
  coat: Literal,
  skin: Literal,
  hair: Literal,
  hat: Hat,
  has_skirt: Bool = false,
  height: F64 = 1.0,
}

const fair = "#f6cfae"
const tan = "#d9a06f"
const brown = "#8d5a3a"

fn look_of(person: Person) -> Look {
  match person {
    :captain => Look { coat: "#1f3560", skin: brown, hair: "#d8d8d8", hat: :peaked }
    :navigator => Look { coat: "#2f5590", skin: tan, hair: "#241a14", hat: :peaked }
    :operator => Look { coat: "#2f5590", skin: tan, hair: "#3a2316", hat: :bun, has_skirt: true }
    :cook => Look { coat: "#ffffff", skin: brown, hair: "#241a14", hat: :toque, has_skirt: true }
    :steward => Look { coat: "#f4f0e6", skin: fair, hair: "#e0b04c", hat: :bare }
    :engineer => Look { coat: "#e07a22", skin: fair, hair: "#1c1a1e", hat: :flat_cap }
    :rigger => Look { coat: "#2a8fb0", skin: tan, hair: "#b4501e", hat: :bare }
    :porter => Look { coat: "#8a2f2a", skin: fair, hair: "#4a3020", hat: :flat_cap, height: 1.1 }
    :watchman => Look { coat: "#4c5148", skin: fair, hair: "#eeeeee", hat: :peaked, height: 0.95 }
    :countess => Look {
      coat: "#7a3b96",
      skin: fair,
      hair: "#cfcfd6",
      hat: :brimmed,
      has_skirt: true,
    }
    :child => Look {
      coat: "#ffd23f",
      skin: fair,
      hair: "#b4501e",
      hat: :bun,
      has_skirt: true,
      height: 0.72,
    }
    :colonel => Look { coat: "#6d7336", skin: fair, hair: "#f2f2f2", hat: :bare, height: 1.08 }
    :novelist => Look {
      coat: "#d8497a",
      skin: tan,
      hair: "#5a3620",
      hat: :brimmed,
      has_skirt: true,
    }
    :professor => Look { coat: "#35406b", skin: fair, hair: "#1c1a1e", hat: :bun, has_skirt: true }
    :pianist => Look { coat: "#23202a", skin: brown, hair: "#1c1a1e", hat: :bare }
    :painter => Look { coat: "#1f9d78", skin: brown, hair: "#1c1a1e", hat: :beret, has_skirt: true }
    :salesman => Look { coat: "#b8862e", skin: tan, hair: "#3a2316", hat: :top_hat }
  }
}

pub view PersonFigure(person: Person) { <Figure look={look_of(person)}/> }

pub view StowawayFigure() {
  <Figure look={Look { coat: "#7b6a55", skin: tan, hair: "#5a3620", hat: :flat_cap }}/>
  <path class="scarf" d="M -6 -36 h 12 v 4 h -9 l -9 9 l -3 -4 l 9 -7 Z"/>
}

view Figure(look: Look) {
  <g transform="scale({look.height})">
    <g transform="translate(0 -15)">
      <path class="ink leg" d="M -4 0 h 4 v 12 l 3 1 v 2 h -7 Z"/>
      <path class="ink leg other" d="M 0 0 h 4 v 12 l 3 1 v 2 h -7 Z"/>
    </g>
    <path
      fill={look.coat}
      d={
        if look.has_skirt {
          "M -5 -34 h 10 l 1 11 l 4 16 h -20 l 4 -16 Z"
        } else {
          "M -7 -13 v -17 q 0 -4 4 -4 h 6 q 4 0 4 4 v 17 Z"
        }
      }
    />
    <g transform="translate(0 -31)">
      <g class="leg other">
        <circle fill={look.skin} cy="14" r="2"/>
        <rect fill={look.coat} x="-2" width="4" height="13" rx="2"/>
      </g>
    </g>
    <g transform="translate(0 -40)">
      <Head look={look}/>
      <Headwear look={look}/>
    </g>
  </g>
}

view Head(look: Look) {
  <circle fill={look.skin} r="6.5"/>
  <path fill={look.hair} d="M 6 -3 a 6.7 6.7 0 1 0 -11 7 q 3 -2 3 -6 q 4 1 8 -1 Z"/>
  <circle class="ink" cx="3.2" cy="0.3" r="0.6"/>
}

view Headwear(look: Look) {
  match look.hat {
    :bare => {}
    :peaked => {
      <path class="linen" d="M -6 -4 l -2 -6 h 16 l -2 6 Z"/>
      <path class="ink" d="M -6 -5 h 12 l 4 2.5 h -16 Z"/>
    }
    :toque => <path class="linen" d="M -5 -4 v -7 a 4 4 0 1 1 5 -5 a 4 4 0 1 1 5 5 v 7 Z"/>
    :flat_cap => <path class="iron" d="M -7 -3 q 0 -7 8 -6 q 5 1 9 6 Z"/>
    :top_hat => <path class="ink" d="M -9 -4 v -2 h 4 v -11 h 10 v 11 h 4 v 2 Z"/>
    :brimmed => <path fill={look.coat} d="M -12 -3 l 6 -3 q 6 -10 12 0 l 6 3 Z"/>
    :bun => <circle fill={look.hair} cx="-6" cy="-6" r="3.2"/>
    :beret => <ellipse class="red" cx="-1" cy="-6" rx="8" ry="3"/>
  }
}

// The origin is the foot of the bunk's left post.
pub view Sleeper(person: Person) {
  live look = look_of(person)

  <g transform="translate(12 -23) rotate(-80) scale(0.85)"><Head look={@look}/></g>
  <path fill={@look.coat} d="M 17 -14 v -9 q 14 -4 22 1 q 10 -4 13 1 v 7 Z"/>
  <text class="snore" x="20" y="-27" style.animation-delay="{Int(person) * -370}ms">"z"</text>
}

pub view CargoFigure(cargo: Cargo) {
  match cargo {
    :tea_trolley => {
      <path
        class="brass"
        d="M -10 -4 v -18 h 22 v 18 Z m 2 -3 h 18 v -12 h -18 Z"
        fill-rule="evenodd"
      />
      <path class="linen" d="M -4 -22 q -3 -9 4 -9 q 5 0 5 4 l 4 -3 l -4 8 Z"/>
    }
    :oil_drum => {
      <rect class="blue" x="-8" y="-28" width="18" height="24" rx="2"/>
      <path class="line" d="M -8 -20 h 18 m -18 8 h 18"/>
    }
    :trunk => {
      <path class="red" d="M -12 -4 v -15 q 0 -7 7 -7 h 16 q 7 0 7 7 v 15 Z"/>
      <path class="brass" d="M -6 -26 h 3 v 22 h -3 Z M 9 -26 h 3 v 22 h -3 Z"/>
    }
    :sample_case => {
      <rect class="linen" x="-8" y="-14" width="18" height="10"/>
      <rect class="red" x="-5" y="-22" width="12" height="8"/>
    }
  }
  <circle class="ink" cx="-6" cy="-2.5" r="2.5"/>
  <circle class="ink" cx="8" cy="-2.5" r="2.5"/>
}
