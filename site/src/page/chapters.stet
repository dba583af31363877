// The parts of one carcass's story.
import ../life/story { Story }
import ./account { Share }
import ./cards
import ./lineage { Lineage }
import ./naming { Sentence }

pub view Chapters(story: Story) {
  <p class="muted stranded">"Stranded on {story.stranded_at.label()}"</p>
  <h3>"Who led whom"</h3>
  if story.learnings.is_empty() {
    <p class="muted">"No bird knows of it yet."</p>
  } else {
    <Lineage knowers={account.knowers(story)}/>
  }
  <h3>"Who got the meat"</h3>
  <Meat story={story}/>
  <h3>"Its notes"</h3>
  if story.notes.is_empty() { <p class="muted">"There are none yet."</p> }
  <ol class="story-notes">
    for note in story.notes {
      <li><small class="muted">{note.at.label()}</small>" "<Sentence text={note.text}/></li>
    }
  </ol>
}

view Meat(story: Story) {
  <div class="bar">
    for share in Share.all {
      <cards.Share
        class="share-{share.name}"
        part={share.of(story)}
        whole={story.species.portions}
      />
    }
  </div>
  <ul class="legend shares" aria-label="Portions">
    for share in Share.all {
      <li>
        <span class="swatch share-{share.name}"></span>
        "{share.label} "
        <strong>"{share.of(story)}"</strong>
      </li>
    }
  </ul>
  <p class="finder"><Sentence text={account.how_the_finder_fared(story)}/></p>
}
