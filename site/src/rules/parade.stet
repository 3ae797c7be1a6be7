// The whole program of a parade, which is dealt before it begins.
import random
import ./heads { Head, head_count, share_nothing }
import ./pauses { Pause, is_paired }

pub const pauses_per_head = 4
pub const pause_count = head_count * pauses_per_head

pub type Parade { pub readonly heads: List<Head>, pub readonly pauses: List<Pause> }
  claim @heads.size == head_count and @pauses.size == pause_count
  // Each level has eight pauses, and the loosest crowd comes first.
  claim every round, pause in @pauses {
    pause.level == if round < 8 { :lane } else if round < 16 { :street } else { :square }
  }
  // No two heads have the same sockets, the same pupils or the same nose.
  claim share_nothing(@heads)
  // The head is turned left at half of the pauses, and right at the other half.
  claim @pauses.count(pause => pause.turn < 0) == pause_count / 2
  claim @pauses.count(pause => pause.turn > 0) == pause_count / 2
  // Each pause comes as often as its twin.
  claim is_paired(@pauses)
  // The turns cancel out, and are as large in every parade, so that pulls can be compared.
  claim @pauses.sum(pause => pause.turn) == 0
  claim @pauses.sum(pause => pause.turn * pause.turn) == 8100

pub fn Parade.new(seed: Int) -> Parade {
  var rng = random.new(seed)
  lane = pauses.deal(:lane, edit rng)
  street = pauses.deal(:street, edit rng)
  square = pauses.deal(:square, edit rng)
  Parade { heads: heads.deal(edit rng), pauses: lane + street + square }
}

// Rounds are numbered from 0, and each has one pause.
pub fn Parade.head_at(self, round: Int) -> Head {
  require 0 <= round < pause_count

  @heads[round / pauses_per_head]
}

// The round that has the same look, with the head turned the other way.
pub fn Parade.twin_of(self, round: Int) -> Int {
  require 0 <= round < pause_count
  claim 0 <= result < pause_count and @pauses[result] == @pauses[round].twin()

  @pauses.find(@pauses[round].twin()) else panic("a parade has every pause's twin")
}

test "each round is its twin's twin" (seed: Int) {
  parade = Parade(seed)
  for round in 0..pause_count { expect parade.twin_of(parade.twin_of(round)) == round }
}

test "the head changes every four rounds, and the level every eight" (seed: Int) {
  parade = Parade(seed)
  expect parade.pauses[0].level == :lane and parade.pauses[23].level == :square
  for round in 1..pause_count {
    expect (parade.head_at(round) != parade.head_at(round - 1)) == (round % 4 == 0)
    expect (parade.pauses[round].level != parade.pauses[round - 1].level) == (round % 8 == 0)
  }
}
