// The switches in the top corner.
import icons { Icon }
import ./help_view { Help }
import ./icon_button { IconButton }
import ./options
import ./sound

pub view Toolbar() {
  var shows_help = false

  <div class="toolbar">
    <IconButton
      label="See-through shells"
      aria-pressed={options.is_see_through}
      on.click={options.toggle_see_through()}
    >
      <Icon name={icons.scan_eye}/>
    </IconButton>
    <IconButton
      label="Slow motion"
      aria-pressed={options.is_slow_motion}
      on.click={options.toggle_slow_motion()}
    >
      <Icon name={icons.snail}/>
    </IconButton>
    <IconButton label="Sound" aria-pressed={sound.is_on} on.click={sound.toggle()}>
      <Icon name={if sound.is_on { icons.volume_2 } else { icons.volume_x }}/>
    </IconButton>
    <IconButton label="How it works" on.click={@shows_help = true}>
      <Icon name={icons.circle_question_mark}/>
    </IconButton>
  </div>
  if @shows_help { <Help on.close={@shows_help = false}/> }
}
