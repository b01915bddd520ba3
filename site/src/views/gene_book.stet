// What each gene adds to a flea's body, as a table to sort.
import fields
import extra/data_table
import ../game
import ../rules/genes { Gene }
import ../words

data GeneRow {
  name: Text,
  spring: Int,
  legs: Int,
  curl: Int,
  weight: Int,
  balance: Int,
  carriers: Int,
}

GeneRow is fields.Fields

fn gene_row(gene: Gene) -> GeneRow {
  GeneRow {
    name: if gene.is_rare { "★ {gene.title}" } else { gene.title },
    spring: gene.spring,
    legs: gene.legs,
    curl: gene.curl,
    weight: gene.weight,
    balance: gene.balance,
    carriers: game.troupe.count(flea => flea.genome.copies(gene) > 0),
  }
}

const gene_columns = [
  data_table.column("name", "Gene"),
  data_table.column("spring", "Spring", numeric: true),
  data_table.column("legs", "Legs", numeric: true),
  data_table.column("curl", "Curl", numeric: true),
  data_table.column("weight", "Weight", numeric: true),
  data_table.column("balance", "Balance", numeric: true),
  data_table.column("carriers", "Fleas with it", numeric: true),
]

pub view GeneBook() {
  live table = data_table.table(Gene.all.map(gene => gene_row(gene)), row => row.name, gene_columns)

  <p class="hint">
    "What each copy of a gene adds. Spring gives height and spin, legs give height and length but "
    "slow the spin, curl speeds it up, and weight holds a flea down. Poise is balance, less what "
    "height and spin take away. A parent with two copies always passes one on, and a parent with "
    "one does so half the time."
  </p>
  <data_table.Table table={@table} label="The genes" class="ledger" cards={false}>
    view cell(row, field) {
      match field {
        "spring" => <Effect by={row.spring}/>
        "legs" => <Effect by={row.legs}/>
        "curl" => <Effect by={row.curl}/>
        "weight" => <Effect by={row.weight}/>
        "balance" => <Effect by={row.balance}/>
        else => "{@table.cell_text(row, field)}"
      }
    }
  </data_table.Table>
}

view Effect(by: Int) {
  if by != 0 {
    <span class="effect" class.is-large={by.abs() >= 8}>{words.signed(by)}</span>
  }
}
