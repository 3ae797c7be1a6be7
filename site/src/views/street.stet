// The scenery. It's drawn well past the stage's viewBox, so that it fills a box of any shape.

type House { color: Literal, floors: Int, roof: Literal }

const houses = [
  House { color: "#f3c9b4", floors: 4, roof: "M0 0 L100 -80 L200 0Z" },
  House {
    color: "#cfe0c9",
    floors: 3,
    roof: "M0 0 v-26 h34 v-26 h34 v-26 h64 v26 h34 v26 h34 v26Z",
  },
  House { color: "#f6e3ae", floors: 4, roof: "M0 0 L26 -52 H174 L200 0Z" },
  House { color: "#c9d6ea", floors: 3, roof: "M0 0 q52 0 56 -44 a44 44 0 0 1 88 0 q4 44 56 44Z" },
  House { color: "#ecc8d2", floors: 3, roof: "M0 0 L100 -96 L200 0Z" },
]

const house_width = 200
const floor_height = 96
const block_width = F64(house_width * houses.size)
const sidewalk_y = 190

// `travel` is how far the parade has come. What's further away slides by more slowly.
pub view Backdrop(travel: F64) {
  <g transform="translate({-(travel * 0.4).floor_mod(block_width)} 0)">
    for block in -2..3 {
      <g transform="translate({F64(block) * block_width} {sidewalk_y})"><Block/></g>
    }
  </g>
  <rect class="sidewalk" x="-2000" y={sidewalk_y} width="4000" height="30"/>
  <rect class="road" x="-2000" y={sidewalk_y + 30} width="4000" height="400"/>
  <path
    class="cobbles"
    d="M-2000 262 H2000 M-2040 322 H2000 M-2090 392 H2000 M-2020 462 H2000"
    stroke-dashoffset={travel * 0.7}
  />
  <g transform="translate({-(travel * 0.6).floor_mod(600.0)} -350)">
    for swag in -3..4 {
      <g transform="translate({swag * 600} 0)"><Bunting/></g>
    }
  </g>
}

view Block() {
  for i, house in houses key i {
    height = house.floors * floor_height
    <g transform="translate({i * house_width} {-height})" fill={house.color}>
      <rect width={house_width + 1} height={height}/>
      <path d={house.roof}/>
      <path class="shade" d={house.roof}/>
      for floor in 0..house.floors - 1 {
        for column in 0..3 {
          <rect
            class="window"
            x={24 + column * 58}
            y={22 + floor * floor_height}
            width="36"
            height="54"
            rx="5"
          />
        }
      }
      <path class="shade" d="M24 {height} v-56 a22 22 0 0 1 44 0 v56Z"/>
      <rect class="window" x="90" y={height - 72} width="86" height="48" rx="5"/>
    </g>
  }
}

view Bunting() {
  <path class="string" d="M0 0 Q300 130 600 0"/>
  for flag in 0..10 {
    along = (F64(flag) + 0.5) / 10.0
    <path
      class="flag-{flag % 5}"
      d="M-19 0 H19 L0 44Z"
      transform="translate({600.0 * along} {260.0 * along * (1.0 - along)}) rotate({24.0 - 48.0 * along})"
    />
  }
}

// The cart and the robed shoulders that a head rides on.
pub view Cart(travel: F64) {
  <g class="cart">
    <ellipse class="shade" cy="352" rx="350" ry="16" stroke="none"/>
    <path class="robe" d="M-285 280 C-280 170 -190 150 0 150 S280 170 285 280Z"/>
    <path class="ermine" d="M-215 172 Q0 110 215 172 Q190 250 110 280 H-110 Q-190 250 -215 172Z"/>
    <path class="chain" d="M-238 196 Q-215 252 -160 274 M238 196 Q215 252 160 274"/>
    <rect class="deck" x="-325" y="276" width="650" height="36" rx="10"/>
    for x in [-250, 250] {
      <g class="wheel" transform="translate({x} 318) rotate({travel})">
        <circle r="34"/>
        <path d="M-34 0 H34 M-17 -29 L17 29 M17 -29 L-17 29"/>
      </g>
    }
  </g>
}
