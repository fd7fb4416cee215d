// The switches in the top corner.
import icons { Icon }
import ./icon_button { IconButton }
import ./options

pub view Toolbar() {
  <div class="toolbar">
    <IconButton
      label="See-through shells"
      aria-pressed={options.is_see_through}
      on.click={options.toggle_see_through()}
    >
      <Icon name={icons.scan_eye}/>
    </IconButton>
    <IconButton
      label="Slow motion"
      aria-pressed={options.is_slow_motion}
      on.click={options.toggle_slow_motion()}
    >
      <Icon name={icons.snail}/>
    </IconButton>
  </div>
}
