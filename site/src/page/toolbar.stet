// The viewer's tools, along the foot of the window.
import icons { Icon }
import ../life/carcass { Species }
import ./help
import ./reader
import ./session
import ./tools { Tool }
import ./viewpoint

pub view Toolbar() {
  <div class="toolbar" role="toolbar" aria-label="Tools">
    <div class="segmented">
      <button id="stories" on.click={reader.open_list()}>"Stories"</button>
    </div>
    <div class="segmented" role="group" aria-label="Strand">
      for species in Species.all {
        <ToolButton tool={:strand(species)}>{species.label}</ToolButton>
      }
    </div>
    <div class="segmented" role="group" aria-label="Other tools">
      <ToolButton tool={:brush(:thicken)}><Icon name={icons.cloud_fog}/>"Fog"</ToolButton>
      <ToolButton tool={:brush(:clear)}><Icon name={icons.wind}/>"Wind"</ToolButton>
      <ToolButton tool={:watch}><Icon name={icons.binoculars}/>"Watch"</ToolButton>
    </div>
    <div class="segmented" role="group" aria-label="Time and view">
      <button
        aria-label="Pause"
        data-tip="Pause"
        aria-pressed={session.pace is :paused}
        on.click={session.toggle_pace(:paused)}
      >
        <Icon name={icons.pause}/>
      </button>
      <button
        aria-label="Hurry"
        data-tip="Hurry"
        aria-pressed={session.pace is :hurried}
        on.click={session.toggle_pace(:hurried)}
      >
        <Icon name={icons.fast_forward}/>
      </button>
      <button
        aria-label="Whole coast"
        data-tip="Whole coast"
        on.click={viewpoint.show_whole_coast()}
      >
        <Icon name={icons.maximize}/>
      </button>
      <button aria-label="How it works" data-tip="How it works" on.click={help.open()}>
        <Icon name={icons.circle_question_mark}/>
      </button>
    </div>
  </div>
  <p class="hint">{hint(tools.in_hand)}</p>
}

fn hint(tool: Tool) -> Text {
  match tool {
    :strand(species) => "Tap to strand the {species.name}. Scroll or pinch to zoom."
    :brush(:thicken) => "Drag to draw fog, which hides carcasses and leaders."
    :brush(:clear) => "Drag to blow the fog away."
    :watch => "Tap a raven to learn what it knows."
  }
}

view ToolButton(tool: Tool, children: view()) {
  <button aria-pressed={tools.in_hand == tool} on.click={tools.choose(tool)}>children()</button>
}
