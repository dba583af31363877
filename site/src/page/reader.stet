// The panel in which stories are read. It isn't modal, so the tools work beside it.
import icons { Icon }
import ../life/story { Story }
import ../rules/census { RavenId }
import ./account { Summary }
import ./cards { Swatch }
import ./chapters { Chapters }
import ./contents { Contents }
import ./reports
import ./session
import ./watched

// Where the panel fills the screen. style.css has this query too.
const on_a_phone = "(max-width: 720px), (max-width: 960px) and (max-height: 520px)"

type Reading = list(List<Summary>) | story(Story)

// What's open beside the coast.
var reading: Reading? = none

// The carcass whose card opened the panel. That gets the focus back, if it's still there.
var opener: Int? = none

pub fn open_list() {
  @opener = none
  list_stories()
}

pub fn open_story(id: Int) {
  @opener = id
  read_story(id)
}

fn list_stories() { @reading = :list(account.summaries(session.world.journal)) }

pub fn read_story(id: Int) {
  story = session.world.journal.stories.get(id) else return
  @reading = :story(story)
  reports.refresh()
}

pub fn refresh() {
  if @reading is some(:list(_)) { list_stories() }

  // A story that the journal has let go is over, so the reader keeps the last copy of it.
  if @reading is some(:story(open)) and session.world.journal.stories.get(open.id) is some(story) {
    @reading = :story(story)
  }
}

pub fn close() {
  if @reading is none { return }
  @reading = none
  card = reports.entries.first_where(entry => @opener == entry.id)
  Window.focus(if card is some(entry) { "story-of-{entry.id}" } else { "stories" })
}

// A bird can't be watched from behind the panel.
pub fn watch(raven: RavenId) {
  watched.watch(raven)
  if Window.matches_media(on_a_phone) { close() }
}

pub view Reader() {
  shown = @reading else return

  <aside class="reader" aria-labelledby="reader-title">
    match shown {
      :list(summaries) => {
        <header><h2 id="reader-title">"Stories"</h2><CloseButton/></header>
        <Pages><Contents summaries={summaries}/></Pages>
      }
      :story(story) => {
        <header>
          <button class="ghost icon" aria-label="All stories" on.click={list_stories()}>
            <Icon name={icons.arrow_left}/>
          </button>
          <Swatch tint={account.tint_of(story)}/>
          <h2 id="reader-title">"{story.species.label} at {story.territory.label}"</h2>
          <CloseButton/>
        </header>
        <Pages key={story.id}><Chapters story={story} now={reports.now}/></Pages>
      }
    }
  </aside>
}

view CloseButton() {
  <button class="ghost icon" aria-label="Close" on.click={close()}><Icon name={icons.x}/></button>
}

// Up and down scroll this, and don't aim the tool. The other keys still go to the coast.
view Pages(children: view()) {
  <div
    class="pages"
    tabindex="0"
    autofocus
    on.keydown.up={event.stop_propagation()}
    on.keydown.down={event.stop_propagation()}
  >
    children()
  </div>
}
