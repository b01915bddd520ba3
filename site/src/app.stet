// The Flea Circus Dynasty: breed twelve ordinary fleas into a troupe that can land a triple.
import widgets/toasts
import widgets/tooltips
import ./game
import ./views/bill { Bill }
import ./views/books { Books }
import ./views/card { Card }
import ./views/cloud { Cloud }
import ./views/nursery { Nursery }
import ./views/ring { Ring }
import ./views/roster { Roster }
import ./views/show { Evening }

view Page() {
  <div class="circus light">
    <Marquee/>
    <main>
      <Ring/>
      <Cloud/>
      <Roster/>
      <Bill/>
      <Card flea={game.chosen}/>
      <Nursery/>
      <Books/>
    </main>
    if game.show is some(show) { <Evening show={show}/> }
    <toasts.ToastList/>
    <tooltips.Tooltips/>
  </div>
}

view Marquee() {
  <header class="marquee">
    <h1><small>"The"</small> " Flea Circus " <small>"Dynasty"</small></h1>
    <dl>
      <div><dt>"Day"</dt><dd id="day">"{game.current.day}"</dd></div>
      <div><dt>"Purse"</dt><dd id="purse">"{game.current.purse.with_commas()}p"</dd></div>
    </dl>
  </header>
}
