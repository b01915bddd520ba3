// The troupe's measurements and the genes' effects, as tables to sort.
import fields
import extra/data_table
import ./portrait { Drops, Portrait }
import ../game
import ../rules/flea { Flea }
import ../rules/genes { Gene }
import ../rules/names { name_of }
import ../words

data FleaRow {
  id: Size,
  name: Text,
  generation: Int,
  energy: Int,
  height: Size?,
  distance: Size?,
  degrees: Size?,
  poise: Int?,
  rarities: Text,
}

FleaRow is fields.Fields

fn flea_row(flea: Flea) -> FleaRow {
  jump = flea.measurement()
  FleaRow {
    id: flea.id,
    name: name_of(flea.id),
    generation: flea.generation,
    energy: flea.energy,
    height: jump.map(it => Size(it.height)),
    distance: jump.map(it => Size(it.distance)),
    degrees: jump.map(it => Size(it.degrees)),
    poise: jump.map(it => Int(it.poise)),
    rarities: words.listed(flea.genome.rarities().map(gene => Text(gene.title))),
  }
}

const flea_columns = [
  data_table.column("name", "Flea"),
  data_table.column("generation", "Generation", numeric: true),
  data_table.column("energy", "Energy", numeric: true),
  data_table.column("height", "Height", numeric: true),
  data_table.column("distance", "Length", numeric: true),
  data_table.column("degrees", "Turns", numeric: true),
  data_table.column("poise", "Poise", numeric: true),
  data_table.column("rarities", "Rare genes"),
]

pub view Ledger() {
  live rows = game.troupe.map(flea => flea_row(flea))
  live table = data_table.table(@rows, row => "{row.id}", flea_columns, default_sort: "-degrees")

  <p class="hint">"Each flea's latest rehearsal on a full stomach, as in the cloud."</p>
  <data_table.Table table={@table} label="The troupe's measurements" class="ledger" cards={false}>
    view cell(row, field) {
      match field {
        "name" => <FleaLink id={row.id}/>
        "energy" => <Drops energy={row.energy}/>
        "height" => "{row.height.map(it => words.centimeters(it)) else "–"}"
        "distance" => "{row.distance.map(it => words.centimeters(it)) else "–"}"
        "degrees" => "{row.degrees.map(it => words.turns(it)) else "–"}"
        "poise" => "{row.poise.map(it => words.angle(it)) else "–"}"
        else => "{@table.cell_text(row, field)}"
      }
    }
  </data_table.Table>
}

view FleaLink(id: Size) {
  flea = game.current.fleas.get(id) else return

  <button
    class="plain flea-link"
    aria-label="Study {name_of(id)}"
    on.click={
      game.choose(id)
      Window.scroll_into_view("ring")
    }
  >
    <Portrait flea={flea}/>{name_of(id)}
  </button>
}

data GeneRow {
  name: Text,
  spring: Int,
  legs: Int,
  curl: Int,
  weight: Int,
  balance: Int,
  carriers: Int,
}

GeneRow is fields.Fields

fn gene_row(gene: Gene) -> GeneRow {
  GeneRow {
    name: if gene.is_rare { "★ {gene.title}" } else { gene.title },
    spring: gene.spring,
    legs: gene.legs,
    curl: gene.curl,
    weight: gene.weight,
    balance: gene.balance,
    carriers: game.troupe.count(flea => flea.genome.copies(gene) > 0),
  }
}

const gene_columns = [
  data_table.column("name", "Gene"),
  data_table.column("spring", "Spring", numeric: true),
  data_table.column("legs", "Legs", numeric: true),
  data_table.column("curl", "Curl", numeric: true),
  data_table.column("weight", "Weight", numeric: true),
  data_table.column("balance", "Balance", numeric: true),
  data_table.column("carriers", "Fleas with it", numeric: true),
]

pub view GeneBook() {
  live table = data_table.table(Gene.all.map(gene => gene_row(gene)), row => row.name, gene_columns)

  <p class="hint">
    "What each copy of a gene adds. Spring gives height and spin, legs give height and length but "
    "slow the spin, curl speeds it up, and weight holds a flea down. Poise is balance, less what "
    "height and spin take away. A parent with two copies always passes one on, and a parent with "
    "one does so half the time."
  </p>
  <data_table.Table table={@table} label="The genes" class="ledger" cards={false}>
    view cell(row, field) {
      match field {
        "spring" => <Effect by={row.spring}/>
        "legs" => <Effect by={row.legs}/>
        "curl" => <Effect by={row.curl}/>
        "weight" => <Effect by={row.weight}/>
        "balance" => <Effect by={row.balance}/>
        else => "{@table.cell_text(row, field)}"
      }
    }
  </data_table.Table>
}

view Effect(by: Int) {
  if by != 0 {
    <span class="effect" class.is-large={by.abs() >= 8}>{words.signed(by)}</span>
  }
}
