// The side view of the cliff, as a stack of layers.
import ../state/workshop
import ./caves { Caves }
import ./scenery { Backdrop, Rock }

pub view Cutaway() {
  <div class="cutaway">
    <Backdrop/>
    <Caves/>
    <Rock carved={workshop.cliff}/>
  </div>
}
