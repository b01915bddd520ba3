// The rules, as the page tells them to a player.
import widgets/dialog
import ../rules/circus {
  drop_price, enough_of_a_kind, first_letters_day, most_commissions, nights_rest, royal_renown,
  shows_to_a_commission,
}
import ../rules/letters { court_renown, town_renown }
import ../words { spelled }

const price_of_a_drop: Text = if drop_price == 1 { "a penny" } else { words.pence(drop_price) }

// Its figures come from the rules. They have none for the 1 renown, as renown counts commissions.
pub view HowToPlay(on.close) {
  <dialog.Dialog class="rules" aria-label="How to play" on.close={on.close()}>
    // The focus starts here, or a small screen would open on the end of the rules.
    <h2 tabindex="-1" autofocus>"How to play"</h2>
    <p>"Land a triple somersault in the evening show, in as few days as you can."</p>
    <ol>
      <li>
        <strong>"Rehearse. "</strong>
        "There's no luck in a jump: it follows from the flea's body and its drops of energy. A "
        "jump uses a drop, {price_of_a_drop} buys one, and a night gives back {nights_rest}. "
        "Practice adds balance, but children don't inherit it."
      </li>
      <li>
        <strong>"Study. "</strong>
        "Only completed turns count, so 2.99 is a double. " <em>"Poise"</em>
        " is how far from upright a flea can come down and still stick the landing. A tired flea "
        "turns less, which may be just what it needs to land upright."
      </li>
      <li>
        <strong>"Breed. "</strong>
        "Every gene changes several things, and what adds height or spin costs poise. Now and then "
        "a flea hatches with a rare gene that breaks the pattern. It opens a new act, and there's "
        "no triple without one. When copies fill the beds, " <em>"Retire look-alikes"</em>
        " clears them out for free. It leaves the {spelled(enough_of_a_kind)} most practiced of "
        "each kind, tonight's cast, and any that you've kept or picked."
      </li>
      <li>
        <strong>"Put on the show. "</strong>
        "The ringmaster casts from the rehearsal records, and gives no flea two parts. Ready the "
        "cast first, since an act pays only if everyone in it brings it off."
      </li>
      <li>
        <strong>"Take commissions. "</strong>
        "From day {first_letters_day}, patrons write each morning to order an exact number of "
        "somersaults, a band of height, a band of length and a stuck landing. Signing pays a "
        "deposit, and {spelled(most_commissions)} commissions can run at once. They're cast before "
        "any act. Bring one off within {spelled(shows_to_a_commission)} shows for its fee, your "
        "deposit and 1 renown, or lose the deposit and 1 renown. The Town writes at {town_renown} "
        "renown and the Court at {court_renown}, for more fleas and more money, and {royal_renown} "
        "earns a Royal Appointment."
      </li>
      <li>
        <strong>"Aim. "</strong>
        "Press Aim on a letter, a commission or an act's poster. The cloud shades the target and "
        "names the flea whose record misses it by least, and the nursery gives the odds for the "
        "picked pair's children. The cloud shows only two measures, so a dot in the shade may still "
        "miss on another."
      </li>
    </ol>
    <footer><button class="primary" on.click={on.close()}>"Back to the ring"</button></footer>
  </dialog.Dialog>
}
