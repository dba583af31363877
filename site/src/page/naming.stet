// Wherever a bird is named, the viewer can press its name to watch it.
import ../life/names
import ../rules/census { RavenId }
import ./reader

pub view Sentence(text: Str) {
  <span>
    for k, piece in names.pick_out(text) key k {
      match piece {
        :words(words) => "{words}"
        :name(raven) => <Name raven={raven}/>
      }
    }
  </span>
}

view Name(raven: RavenId) {
  <button class="plain name" on.click={reader.watch(raven)}>{names.name_of(raven)}</button>
}
