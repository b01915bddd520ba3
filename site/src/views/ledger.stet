// The troupe's measurements, as a table to sort.
import fields
import extra/data_table
import ./drops { Drops }
import ./portrait { Portrait }
import ../game
import ../rules/flea { Flea }
import ../rules/names { name_of }
import ../words

data FleaRow {
  id: Size,
  name: Text,
  generation: Int,
  energy: Int,
  height: Size?,
  distance: Size?,
  degrees: Size?,
  poise: Int?,
  rarities: Text,
}

FleaRow is fields.Fields

fn flea_row(flea: Flea) -> FleaRow {
  jump = flea.measurement()
  FleaRow {
    id: flea.id,
    name: name_of(flea.id),
    generation: flea.generation,
    energy: flea.energy,
    height: jump.map(it => Size(it.height)),
    distance: jump.map(it => Size(it.distance)),
    degrees: jump.map(it => Size(it.degrees)),
    poise: jump.map(it => Int(it.poise)),
    rarities: words.listed(flea.genome.rarities().map(gene => Text(gene.title))),
  }
}

const flea_columns = [
  data_table.column("name", "Flea"),
  data_table.column("generation", "Generation", numeric: true),
  data_table.column("energy", "Energy", numeric: true),
  data_table.column("height", "Height", numeric: true),
  data_table.column("distance", "Length", numeric: true),
  data_table.column("degrees", "Turns", numeric: true),
  data_table.column("poise", "Poise", numeric: true),
  data_table.column("rarities", "Rare genes"),
]

pub view Ledger() {
  live rows = game.troupe.map(flea => flea_row(flea))
  live table = data_table.table(@rows, row => "{row.id}", flea_columns, default_sort: "-degrees")

  <p class="hint">"Each flea's latest rehearsal on a full stomach, as in the cloud."</p>
  <data_table.Table table={@table} label="The troupe's measurements" class="ledger" cards={false}>
    view cell(row, field) {
      match field {
        "name" => <FleaLink id={row.id}/>
        "energy" => <Drops energy={row.energy}/>
        "height" => "{row.height.map(it => words.centimeters(it)) else "–"}"
        "distance" => "{row.distance.map(it => words.centimeters(it)) else "–"}"
        "degrees" => "{row.degrees.map(it => words.turns(it)) else "–"}"
        "poise" => "{row.poise.map(it => words.angle(it)) else "–"}"
        else => "{@table.cell_text(row, field)}"
      }
    }
  </data_table.Table>
}

view FleaLink(id: Size) {
  flea = game.current.fleas.get(id) else return

  <button
    class="plain flea-link"
    aria-label="Study {name_of(id)}"
    on.click={
      game.choose(id)
      Window.scroll_into_view("ring")
    }
  >
    <Portrait flea={flea}/>{name_of(id)}
  </button>
}
