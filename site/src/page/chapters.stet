// The parts of one carcass's story.
import ../life/day { Day }
import ../life/story { Story }
import ./account { Share }
import ./cards { Segment }
import ./chart { Chart }
import ./lineage { Lineage }
import ./naming { Sentence }

pub view Chapters(story: Story, now: Day) {
  <h3>"The spread"</h3>
  <p class="muted">"How many youngsters know of it"</p>
  <Chart story={story} now={now}/>
  <ul class="legend times">
    <Time label="Stranded" time={story.stranded_at}/>
    <Time label="Word got out" time={story.milestones.word_out}/>
    <Time label="Common knowledge" time={story.milestones.common_knowledge}/>
    <Time label="Picked clean" time={story.milestones.picked_clean}/>
  </ul>
  <h3>"Who led whom"</h3>
  if story.learnings.is_empty() {
    <p class="muted">"No bird knows of it yet."</p>
  } else {
    <Lineage knowers={account.knowers(story)}/>
  }
  <h3>"Who got the meat"</h3>
  <Meat story={story}/>
  <h3>"Its notes"</h3>
  if story.notes.is_empty() { <p class="muted">"There are none yet."</p> }
  <ol class="story-notes">
    for note in story.notes {
      <li><small class="muted">{note.at.label()}</small>" "<Sentence text={note.text}/></li>
    }
  </ol>
}

view Time(label: Str, time: Day?) {
  if time is some(at) {
    <li>"{label} "<span class="end muted">{at.label()}</span></li>
  }
}

view Meat(story: Story) {
  <div class="bar">
    for share in Share.all {
      <Segment class="share-{share.name}" part={share.of(story)} whole={story.species.portions}/>
    }
  </div>
  <ul class="legend shares" aria-label="Portions">
    for share in Share.all {
      <li>
        <span class="swatch share-{share.name}"></span>
        "{share.label} "
        <strong>"{share.of(story)}"</strong>
      </li>
    }
  </ul>
  <p class="finder"><Sentence text={account.how_the_finder_fared(story)}/></p>
}
