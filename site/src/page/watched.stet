// A panel about the raven that the viewer is watching.
import icons { Icon }
import ../rules/census { RavenId, is_resident }
import ../rules/feast { Urge }
import ./cards { Swatch }
import ./naming { Sentence }
import ./portrait { Memory }
import ./session

pub view Watched() {
  portrait = session.portrait else return

  <section class="watched" aria-label="Watched raven" tabindex="-1">
    <header>
      <h2><Sentence text={portrait.name}/></h2>
      <small>{portrait.standing}</small>
      <button
        class="ghost icon small end"
        aria-label="Stop watching"
        on.click={session.stop_watching()}
      >
        <Icon name={icons.x}/>
      </button>
    </header>
    <p class="doing"><Sentence text={portrait.doing}/></p>
    <div class="memories">
      for memory in portrait.memories {
        <p class="memory"><Swatch tint={memory.tint}/><Sentence text={memory.text}/></p>
        if not is_resident(portrait.id) { <Choice raven={portrait.id} memory={memory}/> }
      }
    </div>
    if portrait.memories.is_empty() { <p class="memory">"Knows of no carcass."</p> }
  </section>
}

view Choice(raven: RavenId, memory: Memory) {
  <div class="choice">
    <div class="segmented" role="group" aria-label={memory.animal}>
      for urge in Urge.all {
        <button
          class="small"
          aria-pressed={memory.urge == urge}
          on.click={session.sway(raven, memory.carcass, urge)}
        >
          {urge.label}
        </button>
      }
    </div>
    if memory.is_call_waiting { <small>"Not recruiting until it's kept off."</small> }
  </div>
}
