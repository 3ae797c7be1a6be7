// The solids that a head is glued together from. Each list runs from back to front.
import ../rules/heads { Mayor, Nose, Sockets }
import ./eye { sides, socket_shape }
import ./outline { around }
import ./solid { Solid, ball, corner, disc, egg, plate }
import ./space { xyz }

// Each mayor has his own colors for these, in the style sheet.
pub type Paint = skin | blush | hair | hat | trim | nose | nose_shade | mouth | white | black

pub data Part { paint: Paint, solid: Solid }

fn part(paint: Paint, take solid: Solid) -> Part { Part { paint, solid } }

pub const skull_radii = xyz(220, 225, 200)

pub fn skull() -> List<Part> {
  behind = sides.flat_map(side => [
    part(:hair, [ball(side * 172.0, -140, -40, 50)]),
    part(:hair, [ball(side * 208.0, -86, -40, 48)]),
    part(:skin, [egg(xyz(side * 228.0, 0, -25), xyz(42, 58, 24))]),
    part(:blush, [egg(xyz(side * 234.0, 0, -12), xyz(20, 32, 4))]),
  ])
  behind + [part(:skin, [egg(xyz(0, 0, 0), skull_radii), egg(xyz(0, 100, 30), xyz(200, 125, 160))])]
}

pub fn cheeks_and_mouth() -> List<Part> {
  cheeks = sides.map(side => part(:blush, [egg(xyz(side * 122.0, 58, 136), xyz(42, 38, 16))]))
  cheeks + [
    part(:skin, [egg(xyz(0, 186, 125), xyz(62, 38, 45))]),
    part(:mouth, [
      corner(-78, 98, 170), corner(78, 98, 170), egg(xyz(0, 124, 178), xyz(52, 28, 4)),
    ]),
    part(:white, [
      corner(-60, 100, 178), corner(60, 100, 178), egg(xyz(0, 112, 184), xyz(44, 12, 2)),
    ]),
  ]
}

// What surrounds an eyeball.
pub fn socket(sockets: Sockets, side: F64) -> List<Part> {
  seat = socket_shape(sockets).seat(side)
  (x, y, z) = (seat.x, seat.y, seat.z)
  match sockets {
    :bulging => []
    :hooded => [
      part(:blush, [ball(x, y + 26.0, z - 4.0, 62)]),
      part(:skin, [ball(x, y + 14.0, z, 63)]),
    ]
    :almond => [part(:hat, [disc(x, y, z, 72), corner(x + side * 108.0, y - 34.0, z - 30.0)])]
    :porthole => [part(:trim, [disc(x, y, z - 24.0, 84), disc(x, y, z, 84)])]
      + around(8, angle => part(:hat, [ball(x + 74.0 * angle.cos(), y + 74.0 * angle.sin(), z, 5)]))
    :boxed => [part(:hat, square(x, y, z - 30.0) + square(x, y, z)), part(:trim, square(x, y, z))]
    :daisy => around(11, angle => {
      part(:trim, [ball(x + 68.0 * angle.sin(), y + 68.0 * angle.cos(), z - 6.0, 19)])
    })
  }
}

fn square(x: F64, y: F64, z: F64) -> Solid {
  sides.flat_map(across => sides.map(down => disc(x + across * 66.0, y + down * 58.0, z, 10)))
}

pub fn brows_and_mustache() -> List<Part> {
  sides.flat_map(side => [
    part(:hair, [ball(side * 46.0, -156, 165, 16), ball(side * 132.0, -148, 135, 9)]),
    part(:hair, [ball(side * 28.0, 82, 196, 26), ball(side * 122.0, 76, 172, 6)]),
  ])
}

pub fn nose(kind: Nose) -> List<Part> {
  match kind {
    :carrot => [part(:nose, [disc(0, 26, 195, 40), ball(0, 34, 430, 5)])]
    :tomato => [part(:nose, [ball(0, 36, 245, 54)])]
    :wedge => {
      (bridge, tip) = (corner(0, -50, 205), corner(0, 58, 335))
      [
        part(:nose_shade, [bridge, tip, corner(-56, 62, 190), corner(56, 62, 190)]),
        part(:nose, [bridge, corner(-18, 58, 335), corner(18, 58, 335)]),
      ]
    }
    :sausage => nostrils() + [part(:nose, [ball(0, 4, 205, 24), ball(0, 56, 330, 38)])]
    :cork => [
      part(:nose_shade, [disc(0, 30, 192, 38), disc(0, 30, 300, 46)]),
      part(:nose, [disc(0, 30, 300, 46)]),
    ] + sides.map(side => part(:mouth, [egg(xyz(side * 17.0, 30, 301), xyz(8, 14, 0))]))
    :beak => nostrils() + [
      part(:nose, [
        ball(0, -14, 205, 16), ball(0, 46, 205, 24), ball(0, 22, 290, 28), ball(0, 98, 335, 5),
      ]),
    ]
  }
}

fn nostrils() -> List<Part> {
  sides.map(side => part(:nose_shade, [ball(side * 34.0, 48, 205, 23)]))
}

pub fn hat(mayor: Mayor) -> List<Part> {
  match mayor {
    :bumble => [
      brim(160),
      drum(:trim, -200, 98, -236, 100),
      drum(:hat, -236, 100, -345, 116),
      part(:hat, [plate(-345, 116)]),
    ]
    :crumpet => [
      brim(152),
      drum(:trim, -200, 112, -226, 112),
      part(:hat, [plate(-226, 112), egg(xyz(0, -272, 0), xyz(108, 64, 108))]),
    ]
    :gherkin => [
      drum(:hat, -198, 112, -226, 108),
      drum(:hat, -226, 98, -296, 74),
      part(:hat, [plate(-296, 74)]),
      part(:nose, [ball(0, -300, 0, 4), ball(-38, -340, 0, 20)]),
      part(:nose, [ball(0, -300, 0, 4), ball(38, -340, 0, 20)]),
    ]
    :marzipan => [brim(112), drum(:hat, -204, 96, -352, 4), part(:trim, [ball(0, -354, 0, 22)])]
    :quibble => [
      part(:hat, [
        ball(-225, -200, 20, 12), ball(225, -200, 20, 12), egg(xyz(0, -264, 20), xyz(110, 80, 70)),
      ]),
      part(:trim, [disc(0, -268, 90, 36)]),
      part(:white, [disc(0, -268, 94, 16)]),
    ]
    :wobble => [
      brim(195),
      drum(:trim, -200, 112, -238, 112),
      drum(:hat, -238, 112, -276, 110),
      part(:hat, [plate(-276, 110)]),
    ]
  }
}

fn brim(radius: F64) -> Part { drum(:hat, -190, radius, -200, radius) }

fn drum(paint: Paint, bottom: F64, bottom_radius: F64, top: F64, top_radius: F64) -> Part {
  part(paint, [plate(bottom, bottom_radius), plate(top, top_radius)])
}
