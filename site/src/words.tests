import ./helpers { village_double }
import ./rules/acts { Act }
import ./rules/stunt { Fault }

expect [0, 359, 360, 1079, 1080].map(it => turns(it)) == ["0.00", "0.99", "1.00", "2.99", "3.00"]
expect [7, 164].map(it => centimeters(it)) == ["0.7 cm", "16.4 cm"]
expect [1, 2, 3, 4, 5, 12].map(it => spelled(it)) == ["one", "two", "three", "four", "five", "12"]
expect [names([]), names([0]), names([0, 1, 2])] == ["", "Pip", "Pip, Dot and Fritz"]
expect effects(:coil) == "+12 spring, +3 curl, −8 balance"

test "an act's demands name everything that it's judged by" {
  expect demands(Act.wheels.stunt()) == "2 somersaults, no higher than 10.5 cm, stick the landing"
  expect demands(Act.pinhead.stunt()) == "15 cm high, 100° of poise, stick the landing"
  expect demands(Act.teacup.stunt()) == "34 cm long, no falling over"
  expect demands(village_double.stunt())
    == "exactly 2 somersaults, 12 to 15 cm high, 20 to 26 cm long, stick the landing"
}

test "turns are never rounded up to one that wasn't completed" {
  for degrees in 0..=3600 { expect turns(degrees).starts_with("{degrees / 360}.") }
}

test "each miss is given in its own unit" {
  expect Fault.all.map(fault => miss(Miss { fault, by: 12 })) == [
    "turns 12° too little", "turns 12° too much", "is 1.2 cm too low", "is 1.2 cm too high",
    "is 1.2 cm short", "is 1.2 cm too long", "needs 12° more poise", "fails the landing by 12°",
  ]
}
