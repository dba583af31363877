// The viewer's tools, along the foot of the window.
import ../life/carcass { Species }
import ./session

pub view Toolbar() {
  <div class="toolbar" role="toolbar" aria-label="Tools">
    <div class="segmented" role="group" aria-label="Strand">
      for species in Species.all {
        <button
          aria-pressed={session.tool == :strand(species)}
          on.click={session.choose(:strand(species))}
        >
          {species.label}
        </button>
      }
    </div>
  </div>
}
