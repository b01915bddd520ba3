// All that's known about the chosen flea, and what can be done with it.
import fields
import icons { Icon }
import extra/data_table
import ./drops { Drops }
import ./portrait { Portrait }
import ../game
import ../paint/figure
import ../rules/body
import ../rules/circus { drop_price }
import ../rules/flea { Flea }
import ../rules/genes { Gene }
import ../rules/jump { Jump, full_energy }
import ../rules/names { name_of }
import ../words

pub view Card(flea: Flea) {
  <section class="panel flea-card" aria-label="The chosen flea">
    <header>
      <Portrait flea={flea}/>
      <hgroup>
        <h2>{name_of(flea.id)}</h2>
        <p>{words.lineage(flea)}</p>
      </hgroup>
      if flea.is_retired {
        <span class="badge">"Retired"</span>
      } else {
        <Drops energy={flea.energy}/>
      }
    </header>
    if not flea.is_retired { <Care flea={flea}/> }
    if flea.records.is_empty() {
      <p class="hint">"{name_of(flea.id)} has no rehearsal on record."</p>
    } else {
      <Records records={flea.records}/>
    }
    <Traits flea={flea}/>
    <Genes flea={flea}/>
  </section>
}

view Care(flea: Flea) {
  <div class="buttons">
    <button disabled={flea.energy == 0} on.click={game.rehearse_chosen()}>"Rehearse"</button>
    <button
      disabled={flea.energy == full_energy or game.current.purse < drop_price}
      on.click={game.feed(flea.id)}
    >
      "Feed " <span class="price">{words.pence(drop_price)}</span>
    </button>
    <button aria-pressed={game.is_parent(flea.id)} on.click={game.pick_or_unpick(flea.id)}>
      "Pick as parent"
    </button>
    <KeepButton flea={flea}/>
  </div>
}

pub view KeepButton(flea: Flea) {
  <button
    aria-pressed={flea.is_kept}
    data-tip="A kept flea never retires to make room"
    on.click={game.set_kept(flea.id, not flea.is_kept)}
  >
    <Icon name={icons.heart}/>"Keep"
  </button>
}

data RecordRow {
  energy: Int,
  height: Text,
  distance: Text,
  turns: Text,
  poise: Text,
  landing: Text,
}

RecordRow is fields.Fields

fn row_of(jump: Jump) -> RecordRow {
  RecordRow {
    energy: jump.energy,
    height: words.centimeters(jump.height),
    distance: words.centimeters(jump.distance),
    turns: words.turns(jump.degrees),
    poise: words.angle(jump.poise),
    landing: jump.landing().words,
  }
}

const columns = [
  data_table.column("energy", "Energy", sortable: false),
  data_table.column("height", "Height", sortable: false, numeric: true),
  data_table.column("distance", "Length", sortable: false, numeric: true),
  data_table.column("turns", "Turns", sortable: false, numeric: true),
  data_table.column("poise", "Poise", sortable: false, numeric: true),
  data_table.column("landing", "Landing", sortable: false),
]

view Records(records: List<Jump>) {
  live table = data_table.table(records.map(jump => row_of(jump)), row => "{row.energy}", columns)

  <data_table.Table table={@table} label="Rehearsal records" class="records" cards={false}>
    view cell(row, field) {
      if field == "energy" {
        <button
          class="plain"
          aria-label="Trace the jump on {row.energy.with_noun("drop")}"
          aria-pressed={game.scene == :study(row.energy)}
          on.click={game.choose(game.chosen.id, energy: row.energy)}
        >
          <Drops energy={row.energy}/>
        </button>
      } else {
        "{@table.cell_text(row, field)}"
      }
    }
  </data_table.Table>
}

view Traits(flea: Flea) {
  live born = body.grow(flea.genome, 0)

  <dl class="traits">
    <div><dt>"Spring"</dt><dd>"{@born.spring}"</dd></div>
    <div><dt>"Legs"</dt><dd>"{@born.legs}"</dd></div>
    <div><dt>"Curl"</dt><dd>"{@born.curl}"</dd></div>
    <div><dt>"Weight"</dt><dd>"{@born.weight}"</dd></div>
    <div>
      <dt>"Balance"</dt>
      <dd>
        "{@born.balance}"
        if flea.practice > 0 {
          <small tabindex="0" data-tip="Learned in rehearsal, and not passed on">
            " +{flea.practice}"
          </small>
        }
      </dd>
    </div>
  </dl>
}

view Genes(flea: Flea) {
  <ul class="genes" aria-label="Genes">
    for gene in Gene.all {
      copies = flea.genome.copies(gene)
      if copies == 0 { continue }
      <li
        class.rare={gene.is_rare}
        style.border-color={figure.color_of(gene)}
        tabindex="0"
        data-tip="Each copy: {words.effects(gene)}"
      >
        "{if gene.is_rare { "★ " } else { "" }}{gene.title}{if copies == 2 { " ×2" } else { "" }}"
      </li>
    }
  </ul>
}
