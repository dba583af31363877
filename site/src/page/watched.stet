// The raven that the viewer is watching, and the panel about it.
import icons { Icon }
import ../rules/census { RavenId, is_resident }
import ../rules/feast { Urge }
import ./cards { Swatch }
import ./naming { Sentence }
import ./portrait { Memory, Portrait }
import ./reports
import ./session
import ./viewpoint

pub var bird: RavenId? = none
var shown: Portrait? = none

pub fn watch(raven: RavenId) {
  @bird = raven
  viewpoint.look_at_raven(raven)
  reports.refresh()
}

fn stop_watching() {
  (@bird, @shown) = (none, none)
  viewpoint.show_whole_coast()
}

fn sway(raven: RavenId, carcass: Int, pressed: Urge) {
  session.sway(raven, carcass, pressed)
  reports.refresh()
}

pub fn refresh() {
  @shown = @bird.map(id => Portrait.of(session.world.ravens[id], session.world.habitat.shore))
}

pub view Watched() {
  portrait = @shown else return

  <section class="watched" aria-label="Watched raven" tabindex="-1">
    <header>
      <h2><Sentence text={portrait.name}/></h2>
      <small>{portrait.standing}</small>
      <button class="ghost icon small end" aria-label="Stop watching" on.click={stop_watching()}>
        <Icon name={icons.x}/>
      </button>
    </header>
    <p class="doing"><Sentence text={portrait.doing}/></p>
    <div class="memories">
      for memory in portrait.memories {
        <p class="memory"><Swatch tint={memory.tint}/><Sentence text={memory.text}/></p>
        if not is_resident(portrait.id) { <Choice raven={portrait.id} memory={memory}/> }
      }
    </div>
    if portrait.memories.is_empty() { <p class="memory">"Knows of no carcass."</p> }
  </section>
}

view Choice(raven: RavenId, memory: Memory) {
  <div class="choice">
    <div class="segmented" role="group" aria-label={memory.animal}>
      for urge in Urge.all {
        <button
          class="small"
          aria-pressed={memory.urge == urge}
          on.click={sway(raven, memory.carcass, urge)}
        >
          {urge.label}
        </button>
      }
    </div>
    if memory.is_call_waiting { <small>"Not recruiting until it's kept off."</small> }
  </div>
}
