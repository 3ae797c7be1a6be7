// What each papier-mâché head is made of.
import random { Rng }

pub const head_count = 6

pub table Sockets | title: Str {
  bulging         | "bulging eyes"
  hooded          | "hooded lids"
  almond          | "almond sockets"
  porthole        | "porthole sockets"
  boxed           | "boxed sockets"
  daisy           | "daisy sockets"
}

pub table Pupils | title: Str {
  ringed         | "ringed pupils"
  inkblot        | "inkblot pupils"
  beady          | "beady pupils"
  cat            | "cat’s pupils"
  goat           | "goat’s pupils"
  star           | "starry pupils"
}

pub table Nose | title: Str {
  carrot       | "a carrot nose"
  tomato       | "a tomato nose"
  wedge        | "a wedge nose"
  sausage      | "a sausage nose"
  cork         | "a cork nose"
  beak         | "a beak"
}

// A mayor has a name, a hat and a coat of paint, and gets a new face for every parade.
pub table Mayor | title: Str {
  bumble        | "Mayor Bumble"
  crumpet       | "Mayor Crumpet"
  gherkin       | "Mayor Gherkin"
  marzipan      | "Mayor Marzipan"
  quibble       | "Mayor Quibble"
  wobble        | "Mayor Wobble"
}

pub data Head { mayor: Mayor, sockets: Sockets, pupils: Pupils, nose: Nose }

pub spec fn share_nothing(heads: [Head]) -> Bool {
  every later in 0..heads.size {
    every earlier in 0..later {
      heads[earlier].sockets != heads[later].sockets
        and heads[earlier].pupils != heads[later].pupils
        and heads[earlier].nose != heads[later].nose
        and heads[earlier].mayor != heads[later].mayor
    }
  }
}

// Each kind of part is shuffled by itself, and every part is used once.
pub fn deal(edit rng: Rng) -> List<Head> {
  claim result.size == head_count and share_nothing(result)

  mayors = random_order(edit rng)
  sockets = random_order(edit rng)
  pupils = random_order(edit rng)
  noses = random_order(edit rng)
  List.filled_by(head_count, i => Head {
    mayor: Mayor.all[mayors[i]],
    sockets: Sockets.all[sockets[i]],
    pupils: Pupils.all[pupils[i]],
    nose: Nose.all[noses[i]],
  })
}

fn random_order(edit rng: Rng) -> List<Int> {
  claim result.size == head_count and every i in result { 0 <= i < head_count }
  claim every later in 0..result.size {
    every earlier in 0..later { result[earlier] != result[later] }
  }

  var order = List.filled_by(head_count, i => i)
  rng.shuffle(edit order)
  order
}

test "any sockets can come with any pupils and any nose" {
  var rng = random.new(1), faces = Set<(Sockets, Pupils, Nose)>()
  for _ in 0..500 {
    for head in deal(edit rng) { faces.add((head.sockets, head.pupils, head.nose)) }
  }

  expect faces.size == 6 * 6 * 6
}
