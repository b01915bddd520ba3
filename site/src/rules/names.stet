// The fleas' names, which come round again as a dynasty's do.

const first_names: List<Text> = """
    Pip Dot Fritz Zelda Otto Mabel Bruno Olive Gus Tilly Nero Ivy
    Alba Bingo Coco Dash Edie Figaro Greta Hugo Inez Jinx Kiki Ludo
    Mimi Nico Opal Paco Queenie Rollo Sadie Tito Una Vito Wanda Yoyo
    Ziggy Astrid Basil Cleo Dario Elsa Flick Gigi Hazel Igor Juno Kip
    Lola Milo Nell Oscar Pearl Quill Rita Sprat Tansy Ugo Vera Wilbur
    Ximena Yuri Zita Anton Bijou Caspar Delia Enzo Fifi Gaston Hettie Itsy
    Jasper Katya Lupin Midge Nuno Odile Pepper Remy Sasha Tick Ursula Viola
    Wick Yvette Zeno Archie Bea Cosmo Dinah Emil Fern Gino Hopkin Isolde
    """.words()
  .list()
  .map(word => Text(word))

// No two fleas have the same name. The 97th is Pip II.
pub fn name_of(id: Size) -> Text {
  (name, round) = (first_names[id % first_names.size], id / first_names.size + 1)
  if round == 1 { name } else { "{name} {roman(round)}" }
}

const numerals: List<(Int, Text)> = [
  (100, "C"), (90, "XC"), (50, "L"), (40, "XL"), (10, "X"), (9, "IX"), (5, "V"), (4, "IV"),
  (1, "I"),
]

fn roman(number: Int) -> Text {
  var text = "", left = number
  for (value, numeral) in numerals {
    text.add(numeral.repeat(left / value))
    left %= value
  }

  text
}

expect [0, 95, 96, 96 * 13 + 1].map(id => name_of(id)) == ["Pip", "Isolde", "Pip II", "Dot XIV"]
expect Set.of(List.filled_by(2000, id => name_of(id))).size == 2000
