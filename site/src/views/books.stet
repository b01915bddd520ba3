// The owner's books, below the day's work.
import widgets/tabs
import ./gene_book { GeneBook }
import ./ledger { Ledger }
import ./pedigree { Pedigree }
import ./playbills { Playbills }

table Book | title: Str {
  acts     | "Acts"
  ledger   | "Ledger"
  pedigree | "Family tree"
  genes    | "Genes"
}

pub view Books() {
  var book = Book.acts

  <section class="panel books" aria-label="The books">
    <tabs.Tabs
      id="books"
      aria-label="Books"
      items={Book.all}
      selected={@book}
      on.select={@book = value}
    >
      view label(tab) { {tab.title} }
    </tabs.Tabs>
    <tabs.Panel id="books">
      match @book {
        :acts => <Playbills/>
        :ledger => <Ledger/>
        :pedigree => <Pedigree/>
        :genes => <GeneBook/>
      }
    </tabs.Panel>
  </section>
}
