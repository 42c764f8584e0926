// The hits in a row at a drill's stage.
import ../rules/drill { hits_to_advance }

pub view Pips(hits: Int) {
  <span class="pips" role="img" aria-label="{hits} of {hits_to_advance} in a row">
    for pip in 0..hits_to_advance { <i class.lit={pip < hits}></i> }
  </span>
}
