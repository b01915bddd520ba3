// A flea's energy, as a row of drops.
import ../rules/jump { full_energy }

pub view Drops(energy: Int) {
  <span class="drops" role="img" aria-label="{energy} of {full_energy} drops">
    for drop in 0..full_energy {
      <i class.full={drop < energy}></i>
    }
  </span>
}
