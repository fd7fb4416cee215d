// The tools, which are out while the chosen tortoise is on its back.
import icons { Icon }
import ./bench
import ./icon_button { IconButton }
import ./play
import ./rules/contact { steepest_slant }
import ./rules/grooming { Tool }
import ./rules/styles { uncombed }
import ./rules/tortoise { Hairdo }

table advice(tool: Tool) -> Str {
  :comb   => "Drag across the tufts. Each one pushes away from the way that it's combed."
  :trim   => "Snip a tuft from long to medium to short. A shorter one wakes to a quicker rhythm."
  :regrow => "Touch a tuft to make it long again."
}

pub view Tools() {
  <div class="tools">
    <div class="segmented" role="group" aria-label="Tool">
      <ToolButton tool={:comb}><Icon name={icons.brush_cleaning}/>"Comb"</ToolButton>
      <ToolButton tool={:trim}><Icon name={icons.scissors}/>"Trim"</ToolButton>
      <ToolButton tool={:regrow}><Icon name={icons.sprout}/>"Regrow"</ToolButton>
    </div>
    <p class="advice">{advice(bench.tool)}</p>
    <div class="extras">
      <label for="slant">"Slant {bench.slant}°"</label>
      <input
        id="slant"
        type="range"
        min="0"
        max={steepest_slant}
        step="5"
        value={bench.slant}
        on.input={bench.set_slant(value)}
      />
      <IconButton label="Undo" disabled={not bench.can_undo} on.click={bench.take_back()}>
        <Icon name={icons.undo_2}/>
      </IconButton>
      <RestyleButton label="Fresh tufts" hairdo={uncombed()}>
        <Icon name={icons.eraser}/>
      </RestyleButton>
      <RestyleButton label="Original tufts" hairdo={play.first_hairdo}>
        <Icon name={icons.history}/>
      </RestyleButton>
    </div>
    if play.game.looks.count(look => look.role == :yours) > 1 {
      // It's never disabled, since another tab may have combed someone without this one hearing.
      <button
        class="small"
        data-tip="Gives this hairdo to all your others here, but not to one on loan or asleep"
        on.click={bench.comb_all_alike()}
      >
        <Icon name={icons.copy_check}/>"Comb all alike"
      </button>
    }
  </div>
}

view ToolButton(tool: Tool, children: view()) {
  <button aria-pressed={bench.tool == tool} on.click={bench.pick_up(tool)}>children()</button>
}

view RestyleButton(label: Str, hairdo: Hairdo, children: view()) {
  <IconButton label={label} disabled={play.hairdo == hairdo} on.click={bench.restyle(hairdo)}>
    children()
  </IconButton>
}
