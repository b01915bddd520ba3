// The Flea Circus Dynasty: breed twelve ordinary fleas into a troupe that can land a triple.
import widgets/dialog
import widgets/toasts
import widgets/tooltips
import ./game
import ./rules/circus { Circus }
import ./views/bill { Bill }
import ./views/books { Books }
import ./views/card { Card, KeepButton }
import ./views/cloud { Cloud }
import ./views/marquee { Marquee }
import ./views/nursery { Nursery }
import ./views/patrons { Patrons }
import ./views/ring { Ring }
import ./views/roster { Roster }
import ./views/show { Evening }

// A dynasty is thrown away only once the owner has said yes.
claim before game.replace_the_circus() { dialog.confirm returned true }

// Nor do look-alikes retire without one.
claim before Circus.retire_look_alikes(_) { dialog.confirm returned true }

// Only the Keep button can unkeep a flea.
claim never uses Circus.set_kept except [KeepButton]

view Page() {
  <div class="circus light">
    <Marquee/>
    if game.is_save_damaged {
      <p class="alert warning">"The saved circus couldn't be read, so this is a new one."</p>
    }
    <main>
      <Ring/>
      <Cloud/>
      <Roster/>
      <Bill/>
      <Card flea={game.chosen}/>
      <Nursery/>
      <Patrons/>
      <Books/>
    </main>
    if game.show is some(show) { <Evening show={show}/> }
    <dialog.ConfirmDialog/>
    <toasts.ToastList class.during-show={game.show is not none}/>
    <tooltips.Tooltips/>
  </div>
}
