// The acts that the circus can put on.
import json { Json }
import ./genes { Gene }
import ./jump { Jump }
import ./stunt { Stunt }

// Each of an act's players does the same stunt, at the same moment. Fees are in pence.
pub table Act | title: Str             | players: Size | fee: Size {
  pratfall    | "The Pratfall"         | 1             | 8
  parade      | "The Matchbox Parade"  | 3             | 12
  twins       | "The Tumbling Twins"   | 2             | 16
  bell        | "Ring the Bell"        | 1             | 20
  teacup      | "The Teacup Leap"      | 1             | 24
  double      | "The Double"           | 1             | 40
  pinhead     | "Angel on a Pinhead"   | 1             | 50
  moon        | "Over the Moon"        | 1             | 60
  channel     | "The Channel Crossing" | 1             | 65
  wheels      | "The Catherine Wheels" | 2             | 70
  triple      | "The Triple"           | 1             | 100
  dynasty     | "The Flying Dynasty"   | 3             | 250
}

pub Act is Json

pub table Act.stunt(self) -> Stunt {
  :pratfall => Stunt { finish: :on_its_back }
  :parade   => Stunt { finish: :on_its_feet, height: 80 }
  :twins    => Stunt { finish: :stuck, somersaults: 1 }
  :bell     => Stunt { finish: :anyhow, height: 160 }
  :teacup   => Stunt { finish: :on_its_feet, distance: 340 }
  :double   => Stunt { finish: :stuck, somersaults: 2 }
  :pinhead  => Stunt { finish: :stuck, height: 150, poise: 100 }
  :moon     => Stunt { finish: :stuck, height: 230 }
  :channel  => Stunt { finish: :stuck, distance: 650 }
  :wheels   => Stunt { finish: :stuck, somersaults: 2, ceiling: 105 }
  :triple   => Stunt { finish: :stuck, somersaults: 3 }
  :dynasty  => Stunt { finish: :stuck, somersaults: 3 }
}

// This is what the owner asked for, in the jump's own numbers: three whole turns or more, and down
// within its poise of upright.
spec fn is_a_stuck_triple(jump: Jump) -> Bool {
  past = jump.degrees % 360
  jump.degrees >= 1080 and (past <= jump.poise or 360 - past <= jump.poise)
}

pub proof fn only_a_stuck_triple_will_do(jump: Jump) {
  claim Act.triple.stunt().is_met_by(jump) == is_a_stuck_triple(jump)
  claim Act.dynasty.stunt().is_met_by(jump) == is_a_stuck_triple(jump) and Act.dynasty.players == 3
}

// Whatever else an act asks for, its somersaults count only if they're stuck.
pub proof fn no_stumbled_somersault_will_do(act: Act, jump: Jump) {
  claim if act.stunt().somersaults > 0 and act.stunt().is_met_by(jump) { jump.landing() == :stuck }
}

// What has to happen before the ringmaster thinks of an act.
pub type Opening = from_the_start | by_rare_gene(Gene) | after_the_triple

pub table Act.opening(self) -> Opening {
  :pinhead => :by_rare_gene(:velvet)
  :moon    => :by_rare_gene(:amber)
  :channel => :by_rare_gene(:comet)
  :wheels  => :by_rare_gene(:pillbug)
  :dynasty => :after_the_triple
  _        => :from_the_start
}
