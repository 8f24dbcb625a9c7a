// What each compartment looks like inside. Ladders stand at the left of a room and lockers at the
// right, so the furniture goes between them.
import ../rules/ship { Room }
import ./props {
  Armchair, Barrel, Bunk, Chandelier, Coil, Crate, Dial, Painting, Palm, Pigeon, Porthole, Railing,
  Sack, Shelf, Table, Wheel, Windows,
}

pub table wall_color(room: Room) -> Literal {
  :rose_cabin or :music_room                 => "#eab3a4"
  :blue_cabin or :washroom or :laundry       => "#aed0d6"
  :dining_saloon or :gallery                 => "#e39a6c"
  :palm_court or :promenade or :second_class => "#f3e0a6"
  :library or :card_room or :officers_cabin  => "#a9c195"
  :galley or :pantry                         => "#f5ebd2"
  :crew_bunks or :mail_room or :wireless_room or :bridge => "#dcbd8c"
  :engine_room or :workshop or :cargo_hold or :rudder_room or :mooring_room => "#bdb6a2"
  else                                       => "#d9c59a"
}

pub view Furnishings(room: Room) {
  if room.deck == 0 { <Railing/> } else { <rect class="wainscot" y="-26" width="160" height="26"/> }
  match room.deck {
    0 => <Catwalks room={room}/>
    1 => <CabinDeck room={room}/>
    2 => <SaloonDeck room={room}/>
    else => <Gondola room={room}/>
  }
}

view Catwalks(room: Room) {
  match room {
    :tail_winch => {
      <path class="iron" d="M 36 0 l 20 -34 h 8 l 20 34 Z"/>
      <path class="line" d="M 0 -70 L 60 -54"/>
      <Wheel x={60} y={-34} radius={20} paint="red"/>
      <Coil x={94}/>
    }
    :aft_catwalk | :fore_catwalk => {
      <path class="line" d="M 80 -86 v 14"/>
      <path class="flame" d="M 76 -72 h 8 l 2 13 h -12 Z"/>
      <path class="red" d="M 102 0 l -2 -13 h 14 l -2 13 Z"/>
      if room == :aft_catwalk { <Coil x={44}/> } else { <Crate x={46} size={18}/> }
    }
    :sail_loft => {
      <path class="linen" d="M 18 -80 q 44 12 88 0 l -6 44 q -38 10 -76 0 Z"/>
      <path class="red" d="M 40 -62 l 14 -2 l 2 13 l -14 2 Z"/>
      <path class="blue" d="M 72 -56 h 13 v 12 h -13 Z"/>
      <Table x={30} width={56}/>
      <Sack x={98}/>
    }
    :valve_catwalk => {
      <path class="copper" d="M 34 -70 h 8 v 18 h 56 v -50 h 8 v 58 h -32 v 44 h -8 v -44 h -32 Z"/>
      <Wheel x={70} y={-48} radius={9} paint="red"/>
      <Dial x={38} y={-68}/>
      <Dial x={102} y={-68}/>
    }
    :observatory => {
      <path class="window" d="M 26 -34 a 48 48 0 0 1 96 0 Z"/>
      <path class="line" d="M 74 -82 q -28 14 -26 48 M 74 -82 q 28 14 26 48"/>
      <path class="dark-wood" d="M 58 0 l 12 -36 h 4 l 12 36 h -3 l -11 -30 l -11 30 Z"/>
      <path class="brass" d="M 50 -28 l -3 -5 l 46 -33 l 7 11 Z"/>
    }
    :pigeon_loft => {
      <path class="pine" d="M 24 0 v -56 l 30 -20 l 30 20 v 56 Z"/>
      for x in [32, 49, 66] {
        <path
          class="ink"
          d="M {x} -38 v -8 a 5 5 0 0 1 10 0 v 8 Z M {x} -14 v -8 a 5 5 0 0 1 10 0 v 8 Z"
        />
      }
      <Pigeon x={55} y={-38}/>
      <Pigeon x={98} y={-29}/>
      <Pigeon x={114} y={-29}/>
    }
    else => {
      <Windows x={30} count={3}/>
      <path class="brass" d="M 8 -52 q 3 -3 3 -10 a 5 5 0 0 1 10 0 q 0 7 3 10 Z"/>
    }
  }
}

view CabinDeck(room: Room) {
  match room {
    :rudder_room => {
      <path class="line" d="M 0 -62 H 52 M 0 -18 H 52 M 52 -62 L 96 -68"/>
      <path class="iron" d="M 46 0 v -40 h 12 v 40 Z"/>
      <Wheel x={52} y={-40} radius={22} paint="iron" turns={true}/>
      <Wheel x={96} y={-58} radius={10} turns={true}/>
      <Barrel x={98}/>
    }
    :washroom => {
      <ellipse class="glass" cx="106" cy="-58" rx="10" ry="14"/>
      <path class="rail" d="M 40 -22 v -40 q 0 -8 12 -6 v 5"/>
      <path
        class="linen"
        d="M 34 -24 h 56 q 0 20 -10 20 v 4 h -3 v -4 h -30 v 4 h -3 v -4 q -10 0 -10 -20 Z"
      />
      <path class="linen" d="M 96 -32 h 22 q 0 8 -8 9 v 23 h -6 v -23 q -8 -1 -8 -9 Z"/>
    }
    :gallery => {
      <Painting x={36} paint="blue"/>
      <Painting x={66} paint="red" y={-78}/>
      <Painting x={96} paint="green"/>
      <Table x={52} width={50} cloth="red"/>
    }
    :library => {
      <rect class="wood" x="32" y="-80" width="63" height="80"/>
      for y in [-62, -43, -24, -5] { <Shelf x={32} y={y} count={12}/> }
      <Armchair x={100} cloth="green"/>
    }
    :mooring_room => {
      <Porthole x={98}/>
      <path class="anchor" d="M 48 -70 v 40 m -9 -33 h 18 m -26 20 q 17 24 34 0"/>
      <Coil x={34}/>
      <Coil x={66}/>
      <Barrel x={100}/>
    }
    else => <Cabin room={room}/>
  }
}

view Cabin(room: Room) {
  live berths = match room {
    :crew_bunks => 6
    :second_class => 4
    :officers_cabin => 3
    else => 2
  }

  if @berths <= 3 { <Porthole x={96}/> }
  if @berths == 2 {
    <Painting x={24} paint={if room == :rose_cabin { "red" } else { "blue" }}/>
  }
  for berth in 0..@berths { <Bunk x={8 + berth % 2 * 60} tier={berth / 2}/> }
}

view SaloonDeck(room: Room) {
  match room {
    :laundry => {
      <path class="line" d="M 6 -78 q 60 14 120 0"/>
      <path class="linen" d="M 20 -75 l 26 3 v 30 h -26 Z"/>
      <path class="red" d="M 56 -71 h 20 v 30 h -7 l -3 -18 l -3 18 h -7 Z"/>
      <path
        class="brass"
        d="M 88 -72 h 6 v 12 l 5 3 l -2 4 l -9 -4 Z M 104 -74 h 6 v 12 l 5 3 l -2 4 l -9 -4 Z"
      />
      <path class="linen" d="M 22 -20 a 7 7 0 0 1 12 -5 a 8 8 0 0 1 14 0 a 6 6 0 0 1 10 5 Z"/>
      <path class="copper" d="M 24 0 l -4 -21 h 40 l -4 21 Z"/>
      <Table x={76} width={42} cloth="linen"/>
    }
    :pantry => {
      <Shelf x={36} y={-62} count={9} width={9}/>
      <Shelf x={36} y={-41} count={9} width={9}/>
      <Sack x={36}/>
      <Sack x={56}/>
      <Barrel x={96}/>
    }
    :galley => {
      <path class="iron" d="M 14 0 v -30 h 8 v -40 h -22 v -9 h 31 v 49 h 39 v 30 Z"/>
      <rect class="flame" x="22" y="-21" width="18" height="13" rx="2"/>
      <path class="copper" d="M 42 -30 v -15 h 22 v 15 Z"/>
      <path class="steam" d="M 49 -49 q -4 -5 0 -9 t 0 -9 M 57 -49 q -4 -5 0 -9 t 0 -9"/>
      for x in [80, 96, 112] {
        <path class="copper" d="M {x} -78 h 2 v 12 a 6 6 0 1 1 -2 0 Z"/>
      }
      <Table x={80} width={42}/>
      <path class="brass" d="M 90 -22 l -2 -5 q 12 -8 24 0 l -2 5 Z"/>
    }
    :dining_saloon => {
      <Porthole x={26}/>
      <Porthole x={110}/>
      <Chandelier x={68}/>
      <Table x={12} width={112} cloth="linen"/>
      for x in [24, 62, 100] { <path class="brass" d="M {x} -22 a 6 6 0 0 1 12 0 Z"/> }
    }
    :palm_court => {
      <Windows x={46} count={2}/>
      <Palm x={42} size={1.2}/>
      <Palm x={108} size={1.4}/>
      <Armchair x={62} cloth="pine"/>
    }
    :music_room => {
      <Chandelier x={96}/>
      <path
        class="ink"
        d="M 14 0 v -30 h 2 l 52 -28 l 1 2 l -46 26 h 55 v 6 h 6 v 6 h -8 v 18 h -4 v -18 h -54 v 18 Z"
      />
      <path class="linen" d="M 76 -27 h 9 v 3 h -9 Z"/>
      <path class="red" d="M 92 0 v -14 h 16 v 14 h -3 v -9 h -10 v 9 Z"/>
    }
    :card_room => {
      <Painting x={68} paint="ink"/>
      <Armchair x={30}/>
      <Table x={58} width={42} cloth="green"/>
      <path class="linen" d="M 70 -22 l 4 -9 l 4 9 l 4 -9 l 4 9 Z M 74 -31 l 4 -9 l 4 9 Z"/>
      <Armchair x={103}/>
    }
    else => {
      <Windows x={8} count={4}/>
      <Armchair x={14} cloth="blue"/>
      <Table x={48} width={34} cloth="linen"/>
      <Armchair x={92} cloth="blue"/>
    }
  }
}

view Gondola(room: Room) {
  match room {
    :engine_room => {
      for x in [66, 84, 102] {
        <rect
          class="brass piston"
          x={x + 4}
          y="-60"
          width="5"
          height="24"
          style.animation-delay="{-x * 10}ms"
        />
        <rect class="copper" x={x} y="-48" width="13" height="16"/>
      }
      <rect class="iron" x="52" y="-34" width="70" height="34" rx="5"/>
      <Wheel x={50} y={-24} radius={19} paint="red" turns={true}/>
      <Dial x={100} y={-18}/>
    }
    :workshop => {
      <rect class="pine" x="22" y="-76" width="76" height="34"/>
      <path
        class="iron"
        d="M 30 -71 h 13 v 6 h -5 v 18 h -3 v -18 h -5 Z M 52 -71 h 8 l -3 25 h -5 Z"
      />
      <Wheel x={80} y={-59} radius={8}/>
      <Table x={18} width={84}/>
      <path class="iron" d="M 72 -22 l 3 -6 l -11 -5 h 28 v 4 l -6 1 l 3 6 Z"/>
    }
    :cargo_hold => {
      <Crate x={10} size={34}/>
      <Crate x={44} size={28}/>
      <Crate x={20} size={26} y={-34}/>
      <Crate x={48} size={18} y={-28}/>
      <Barrel x={78}/>
      <Sack x={104}/>
    }
    :mail_room => {
      <rect class="wood" x="18" y="-78" width="72" height="46"/>
      for i in 0..18 {
        <rect
          class={if i * 5 % 7 < 3 { "linen" } else { "ink" }}
          x={22 + i % 6 * 11}
          y={-74 + i / 6 * 13}
          width="9"
          height="11"
        />
      }
      for x in [18, 38, 98] { <Sack x={x}/> }
      <Crate x={64} size={20}/>
    }
    :wireless_room => {
      <Porthole x={106}/>
      <Table x={20} width={76}/>
      <path class="line" d="M 36 -56 v -8 l -8 -8 l 8 -8 l 8 8 l -8 8"/>
      <rect class="dark-wood" x="26" y="-54" width="50" height="32" rx="3"/>
      for x in [54, 62, 70] {
        <rect class="flame" x={x - 2} y="-63" width="5" height="9" rx="2.5"/>
      }
      <Dial x={40} y={-38}/>
      <Dial x={61} y={-38}/>
    }
    else => {
      <Windows x={36} count={3}/>
      <path class="dark-wood" d="M 96 0 l 3 -30 h 6 l 3 30 Z"/>
      <Wheel x={102} y={-32} radius={13} paint="wood"/>
      <path class="brass" d="M 42 0 l 3 -26 h 4 l 3 26 Z"/>
      <Dial x={47} y={-30}/>
    }
  }
}
