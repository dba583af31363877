// A dialog that explains what the viewer is seeing.
import widgets/dialog
import widgets/shortcuts
import ./commands

var is_open = false

pub fn open() { @is_open = true }

pub view Help() {
  if not @is_open { return }
  <dialog.Dialog class="help" aria-label="How it works" on.close={@is_open = false}>
    <h2>"How it works"</h2>
    <p>
      "Four resident pairs guard whatever washes up below their cliffs. A lone youngster can't get "
      "past them, but six to twelve together can. So a finder that's been driven off calls over the "
      "roost at dusk, and leads a crowd back at dawn. One that got to feed tells nobody, until word "
      "is out: once a crowd has fed there, or 20 youngsters know of it, it's nobody's secret."
    </p>
    <h3>"What you see"</h3>
    <ul>
      <li>"A white crown and rim mark a resident. All the other birds are youngsters."</li>
      <li>"A colored bead marks a bird that knows the carcass of that color."</li>
      <li>
        "A colored streak is a bird on its way there. A black one is only following, in hope."
      </li>
      <li>"The red specks in the snow are hidden portions."</li>
    </ul>
    <h3>"Swaying a bird"</h3>
    <p>
      "Watch a youngster, and each carcass that it knows has two buttons. Call for help has it call "
      "at dusk and lead its crowd back at dawn, however small the find, once it's been kept off. "
      "Keep quiet stops it from recruiting, and any birds that it has won over go their own way. "
      "Press the same button again to leave it to the bird. Once a day has begun, that morning's "
      "plans stand."
    </p>
    <h3>"Stories"</h3>
    <p>
      "Each carcass has a story: how the news spread, who led whom, who got the meat, and its notes. "
      "Press Story on its card, or Stories for a list that also has the last 12 to be picked clean. "
      "A bird's take is the portions that it took, to eat or to hide, and the finder is the first "
      "youngster to know. Press any bird's name to watch it."
    </p>
    <h3>"Things to try"</h3>
    <ul>
      <li>
        "Fog a stretch of beach, and then strand a seal in it. Its finder may keep it secret."
      </li>
      <li>"Draw fog across the path of the dawn flight, and see how many arrive."</li>
      <li>"Strand a whale and a seal below one cliff. The pair will settle on one."</li>
    </ul>
    <details>
      <summary>"Keys"</summary>
      <p>"The arrows move a crosshair, at which the tool is used, and + and − zoom."</p>
      <p>"In a story's tree, the arrows move and unfold, and Enter watches the bird."</p>
      <shortcuts.Sheet commands={commands.all}/>
    </details>
    <footer>
      <button class="primary" autofocus on.click={@is_open = false}>"Back to the coast"</button>
    </footer>
  </dialog.Dialog>
}
