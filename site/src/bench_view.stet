// The bench beside the table, where one tortoise is looked at and worked on.
import icons { Icon }
import widgets/tabs
import ./close_up_view { CloseUp }
import ./footfalls_view { FootfallsView }
import ./play
import ./rules/buzzer { Rhythm }
import ./tools_view { Tools }

pub view BenchView() {
  live characters = play.game.looks.map(look => look.character)

  <section class="bench" aria-label="The bench">
    <tabs.Tabs
      id="cast"
      class="cast"
      aria-label="Tortoises"
      items={@characters}
      selected={play.character}
      on.select={play.choose(@characters.find(value) else return)}
    >
      view label(character) {
        <span
          class="token"
          style.background="hsl({character.hue} {character.saturation}% 47%)"
        ></span>
        {character.label}
      }
    </tabs.Tabs>
    <tabs.Panel id="cast" class="work">
      match play.role {
        :yours => <FlipButton/>
        :on_loan => <p class="hands-off">"{play.character.label} is on loan, so no combing."</p>
        :asleep => <p class="hands-off">"{play.character.label} is not to be disturbed."</p>
      }
      <CloseUp/>
      if play.is_flipped { <Tools/> } else { <FootfallsView/> }
      <Forecast/>
    </tabs.Panel>
  </section>
}

view FlipButton() {
  <button class="primary" on.click={play.flip(play.chosen)}>
    <Icon name={icons.refresh_cw}/>
    if play.is_flipped {
      "Set {play.character.label} down"
    } else {
      "Flip {play.character.label} over"
    }
  </button>
}

view Forecast() {
  <dl class="forecast" aria-label="What {play.character.label} does at each rhythm">
    for i, rhythm in Rhythm.all key i {
      <div style.--tuft={rhythm.wakes.color}>
        <dt>{rhythm.label}</dt>
        <dd>{play.paces[i].gait().label}</dd>
      </div>
    }
  </dl>
}
