// A panel about the raven that the viewer is watching.
import icons { Icon }
import ./cards { Swatch }
import ./naming { Sentence }
import ./session

pub view Watched() {
  portrait = session.portrait else return

  <section class="watched" aria-label="Watched raven" tabindex="-1">
    <header>
      <h2><Sentence text={portrait.name}/></h2>
      <small>{portrait.standing}</small>
      <button
        class="ghost icon small end"
        aria-label="Stop watching"
        on.click={session.stop_watching()}
      >
        <Icon name={icons.x}/>
      </button>
    </header>
    <p class="doing"><Sentence text={portrait.doing}/></p>
    for memory in portrait.memories {
      <p class="memory"><Swatch tint={memory.tint}/><Sentence text={memory.text}/></p>
    }
    if portrait.memories.is_empty() { <p class="memory">"Knows of no carcass."</p> }
  </section>
}
