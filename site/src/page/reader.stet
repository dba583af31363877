// The panel in which stories are read. It isn't modal, so the tools work beside it.
import icons { Icon }
import ../rules/census { RavenId }
import ./account
import ./cards { Swatch }
import ./chapters { Chapters }
import ./contents { Contents }
import ./session

// Where the panel fills the screen. style.css has this query too.
const on_a_phone = "(max-width: 720px), (max-width: 960px) and (max-height: 520px)"

// The carcass whose card opened the panel. That gets the focus back, if it's still there.
var opener: Int? = none

pub fn open_list() {
  @opener = none
  session.list_stories()
}

pub fn open_story(id: Int) {
  @opener = id
  session.read_story(id)
}

pub fn close() {
  if session.reading is none { return }
  session.stop_reading()
  card = session.entries.first_where(entry => @opener == entry.id)
  Window.focus(if card is some(entry) { "story-of-{entry.id}" } else { "stories" })
}

// A bird can't be watched from behind the panel.
pub fn watch(raven: RavenId) {
  session.watch(raven)
  if Window.matches_media(on_a_phone) { close() }
}

pub view Reader() {
  reading = session.reading else return

  <aside class="reader" aria-labelledby="reader-title">
    match reading {
      :list(summaries) => {
        <header><h2 id="reader-title">"Stories"</h2><CloseButton/></header>
        <Pages><Contents summaries={summaries}/></Pages>
      }
      :story(story) => {
        <header>
          <button class="ghost icon" aria-label="All stories" on.click={session.list_stories()}>
            <Icon name={icons.arrow_left}/>
          </button>
          <Swatch tint={account.tint_of(story)}/>
          <h2 id="reader-title">"{story.species.label} at {story.territory.label}"</h2>
          <CloseButton/>
        </header>
        <Pages key={story.id}><Chapters story={story} now={session.now}/></Pages>
      }
    }
  </aside>
}

view CloseButton() {
  <button class="ghost icon" aria-label="Close" on.click={close()}><Icon name={icons.x}/></button>
}

// Up and down scroll this, and don't aim the tool. The other keys still go to the coast.
view Pages(children: view()) {
  <div
    class="pages"
    tabindex="0"
    autofocus
    on.keydown.up={event.stop_propagation()}
    on.keydown.down={event.stop_propagation()}
  >
    children()
  </div>
}
