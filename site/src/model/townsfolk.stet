// The people who come to watch.
import random
import ../rules/levels { Level }
import ./space { Vector, on_curb }

// `hat` and `trim` are SVG paths, round a head of radius 32 at the origin.
pub data Person { name: Text, coat: Literal, hat_color: Literal, hat: Literal, trim: Literal }

const townsfolk = [
  Person {
    name: "the baker",
    coat: "#4d8fc4",
    hat_color: "#fffdf6",
    hat: "M-27 -14 V-40 a17 17 0 1 1 11 -29 a18 18 0 0 1 32 0 a17 17 0 1 1 11 29 V-14Z",
    trim: "M-27 -14 v-10 h54 v10Z",
  },
  Person {
    name: "the sailor",
    coat: "#27477f",
    hat_color: "#fffdf6",
    hat: "M-28 -22 L-40 -38 Q0 -56 40 -38 L28 -22Z",
    trim: "M-30 -13 v-11 h60 v11Z",
  },
  Person {
    name: "the wizard",
    coat: "#e9b53e",
    hat_color: "#6548a3",
    hat: "M-46 -12 L-25 -25 L8 -88 L25 -25 L46 -12Z",
    trim: "M2 -54 l8 12 l-8 12 l-8 -12Z",
  },
  Person {
    name: "the farmer",
    coat: "#56914d",
    hat_color: "#f0cd6b",
    hat: "M-48 -12 L-25 -25 Q-24 -54 0 -54 T25 -25 L48 -12Z",
    trim: "M-25 -24 l2 -10 h46 l2 10Z",
  },
  Person {
    name: "the banker",
    coat: "#8b8fa3",
    hat_color: "#39334d",
    hat: "M-40 -14 v-8 h16 l-3 -52 h54 l-3 52 h16 v8Z",
    trim: "M-24 -22 v-11 h48 v11Z",
  },
  Person {
    name: "the painter",
    coat: "#38a3a0",
    hat_color: "#d23f45",
    hat: "M-28 -15 Q-56 -34 -10 -46 Q40 -50 30 -15Z",
    trim: "M-5 -46 l2 -12 h7 l-1 12Z",
  },
  Person {
    name: "the jester",
    coat: "#dd5590",
    hat_color: "#4fae6b",
    hat: "M-29 -18 Q-30 -42 -47 -48 Q-22 -60 -11 -38 L0 -76 L11 -38 Q22 -60 47 -48 Q30 -42 29 -18Z",
    trim: "M-31 -12 v-10 h62 v10Z",
  },
  Person {
    name: "the builder",
    coat: "#ec7a2f",
    hat_color: "#fbd23c",
    hat: "M-40 -12 v-8 h8 a32 32 0 0 1 64 0 h8 v8Z",
    trim: "M-6 -28 v-27 h12 v27Z",
  },
  Person {
    name: "the duchess",
    coat: "#8d4ba8",
    hat_color: "#f6c445",
    hat: "M-24 -20 L-32 -58 L-14 -42 L0 -66 L14 -42 L32 -58 L24 -20Z",
    trim: "M0 -42 l7 8 l-7 8 l-7 -8Z",
  },
  Person {
    name: "the pirate",
    coat: "#c73e3a",
    hat_color: "#39334d",
    hat: "M-48 -14 Q-34 -28 -28 -46 Q0 -70 28 -46 Q34 -28 48 -14Z",
    trim: "M-9 -37 a9 9 0 1 0 0 -0.1Z",
  },
  Person {
    name: "the skier",
    coat: "#f08c86",
    hat_color: "#6cc0e5",
    hat: "M-32 -12 Q-34 -54 0 -54 T32 -12Z",
    trim: "M-12 -62 a12 12 0 1 0 0 -0.1Z",
  },
  Person {
    name: "the scholar",
    coat: "#a6683c",
    hat_color: "#31506b",
    hat: "M-27 -15 V-35 L-47 -43 L0 -60 L47 -43 L27 -35 V-15Z",
    trim: "M38 -42 l6 30 h-12Z",
  },
]

pub data Spectator { key place: Int, person: Person, face: Vector }

// Who stands where depends only on the round, so it gives no hint of who is watched.
pub fn crowd_at(round: Int, level: Level) -> List<Spectator> {
  var rng = random.new(round)
  people = rng.sample(townsfolk, level.crowd_size)
  List.filled_by(level.crowd_size, place => {
    Spectator { place, person: people[place], face: on_curb(F64(level.bearing(place))) }
  })
}

test "nobody is in a crowd twice" (round: u8, level: Level) {
  names = crowd_at(round, level).map(spectator => spectator.person.name)
  expect Set.of(names).size == level.crowd_size
}
