// Who led whom to a carcass, as a tree.
import icons { Icon }
import extra/tree_view
import extra/viewers/trees
import ../life/names { name_of }
import ../rules/census { is_resident }
import ./account { Knower }
import ./reader

pub view Lineage(knowers: List<Knower>) {
  live by_name = Map.of(knowers, bird => (name_of(bird.id), bird))
  live outline = trees.from_records(
    knowers,
    bird => trees.Item { id: name_of(bird.id), label: name_of(bird.id) },
    bird => bird.leader.map(leader => name_of(leader)),
  )
  live tree =
    tree_view.tree(@outline, selects_branches: true, on.select: reader.watch(@by_name[value].id))

  // Letters and digits are left to the tools.
  fn press(event: KeyEvent) {
    is_typed = event.key.size == 1 and event.key != " "
    if is_typed or not @tree.press(event) { return }
    event.prevent_default()
    event.stop_propagation()
    Window.scroll_into_view(@tree.row_id(@tree.shown.current))
  }

  // This stands in for tree_view.Rows, whose rows slide when a branch above them grows.
  <div
    id={@tree.id}
    class="lineage"
    role="tree"
    aria-label="Who led whom"
    aria-activedescendant={@tree.row_id(@tree.shown.current)}
    tabindex="0"
    on.keydown={press(event)}
  >
    for row in @tree.shown.rows.map(position => @tree.row(position)) key row.id {
      bird = @by_name[row.id]
      <tree_view.TreeRow
        tree={@tree}
        row={row}
        class.current={row.is_current}
        data-bird="{bird.id}"
      >
        <Bird
          bird={bird}
          on.fold={
            @tree.go_to(row.position)
            @tree.toggle(row.position)
          }
          on.watch={
            @tree.go_to(row.position)
            reader.watch(bird.id)
          }
        />
      </tree_view.TreeRow>
    }
  </div>
}

// Only its name watches it, since that closes the story on a phone. The tree hears the keys.
view Bird(bird: Knower, on.fold, on.watch) {
  <span
    class="knower"
    role="presentation"
    on.click={
      event.stop_propagation()
      on.fold()
    }
  >
    <span class="who">
      <span
        class="name"
        role="presentation"
        on.click={
          event.stop_propagation()
          on.watch()
        }
      >
        {name_of(bird.id)}
      </span>
      if is_resident(bird.id) {
        <span class="crown" role="img" aria-label="Resident"><Icon name={icons.crown}/></span>
      }
      if bird.has_called { <span class="badge primary">"called"</span> }
      if bird.has_slipped_away { <span class="badge warning">"slipped away"</span> }
    </span>
    <small class="facts">
      <span>"{bird.learned},"</span>" "
      <span>"took {bird.portions},"</span>" "
      <span>"{bird.through} learned through it"</span>
    </small>
  </span>
}
