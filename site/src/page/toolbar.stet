// The viewer's tools, along the foot of the window.
import icons { Icon }
import ../life/carcass { Species }
import ./session { Tool }

pub view Toolbar() {
  <div class="toolbar" role="toolbar" aria-label="Tools">
    <div class="segmented" role="group" aria-label="Strand">
      for species in Species.all {
        <ToolButton tool={:strand(species)}>{species.label}</ToolButton>
      }
    </div>
    <div class="segmented" role="group" aria-label="Other tools">
      <ToolButton tool={:brush(:thicken)}><Icon name={icons.cloud_fog}/>"Fog"</ToolButton>
      <ToolButton tool={:brush(:clear)}><Icon name={icons.wind}/>"Wind"</ToolButton>
      <ToolButton tool={:watch}><Icon name={icons.binoculars}/>"Watch"</ToolButton>
    </div>
  </div>
}

view ToolButton(tool: Tool, children: view()) {
  <button aria-pressed={session.tool == tool} on.click={session.choose(tool)}>children()</button>
}
