// A panel about the raven that the viewer is watching.
import icons { Icon }
import ./cards { Swatch }
import ./session

pub view Watched() {
  portrait = session.portrait else return

  <section class="watched" aria-label="Watched raven">
    <header>
      <h2>{portrait.name}</h2>
      <small>{portrait.standing}</small>
      <button
        class="ghost icon small end"
        aria-label="Stop watching"
        on.click={session.stop_watching()}
      >
        <Icon name={icons.x}/>
      </button>
    </header>
    <p class="doing">{portrait.doing}</p>
    for memory in portrait.memories {
      <p class="memory"><Swatch tint={memory.tint}/><span>{memory.text}</span></p>
    }
    if portrait.memories.is_empty() { <p class="memory">"Knows of no carcass."</p> }
  </section>
}
