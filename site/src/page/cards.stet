// A card for each carcass, with where its portions have gone and who knows of it.
import ../life/carcass { Tint }
import ../rules/census { youngster_count }
import ./ledger { Entry }
import ./reader
import ./reports
import ./viewpoint

pub view Cards() {
  <ul class="cards" aria-label="Carcasses">
    for entry in reports.entries {
      <li>
        <Card entry={entry}/>
        <button
          id="story-of-{entry.id}"
          class="plain to-story"
          aria-label="Story of the {entry.title.lower_ascii()}"
          on.click={reader.open_story(entry.id)}
        >
          "Story"
        </button>
      </li>
    }
  </ul>
}

view Card(entry: Entry) {
  <button
    class="plain carcass"
    data-tip="Go and look"
    on.click={viewpoint.look_at_carcass(entry.id)}
  >
    <span class="headline">
      <Swatch tint={entry.tint}/>
      <strong>{entry.title}</strong>
      <span class="state">{entry.status}</span>
    </span>
    <span class="bar">
      <Segment class="meat" part={entry.remaining} whole={entry.whole}/>
      <Segment class="hidden-meat" part={entry.hidden} whole={entry.whole}/>
    </span>
    <small class="portions">
      "{entry.remaining} left · {entry.hidden} hidden · {entry.eaten} eaten"
    </small>
    <span class="bar">
      <Segment class="saw" part={entry.saw} whole={youngster_count}/>
      <Segment class="followed" part={entry.followed} whole={youngster_count}/>
    </span>
    <small class="knowers">
      "{entry.saw} saw it · {entry.followed} followed, of {youngster_count}"
    </small>
  </button>
}

// One part of a bar.
pub view Segment(part: Int, whole: Int, ...span) {
  <span style.width="{F64(part) * 100.0 / F64(whole)}%" ...></span>
}

// It's gray for what has no tint.
pub view Swatch(tint: Tint?) {
  hex = tint?.hex else 0x8892a0

  <span
    class="swatch"
    style.background-color="rgb({hex >> 16} {(hex >> 8) & 255} {hex & 255})"
  ></span>
}
