// The stage, as it's seen from the desk.
import ../rules/band { Listener }
import ../rules/rig { Rig }
import ./layout { height, width }
import ./scenery { Scenery }
import ./speakers { Speaker }

pub view BandStage(rig: Rig) {
  <section class="stage" aria-label="Stage">
    <svg
      viewBox="0 0 {width} {height}"
      role="img"
      aria-label="Theo, Mara and Dev, each with a wedge"
    >
      <Scenery rig={rig}/>
      for listener in Listener.all { <Speaker rig={rig} listener={listener}/> }
    </svg>
  </section>
}
