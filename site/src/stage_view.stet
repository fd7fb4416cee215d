// Choosing a stage, what it asks for, and how it turned out.
import icons { Icon }
import widgets/tabs
import ./editor
import ./icon_button { IconButton }
import ./play
import ./rules/body { table_height }
import ./rules/stages { Stage, built_in }
import ./saved_work
import ./screens
import ./wording

type Tab = stage(Stage) | courses

const all_tabs: List<Tab> = built_in.map(it => Tab.stage(it)) + [Tab.courses]

pub view StageTabs() {
  live current: Tab = if screens.is_playing and play.stage is not :course(_, _) {
    :stage(play.stage)
  } else {
    :courses
  }

  fn choose(tab: Tab) {
    match tab {
      :stage(stage) => screens.enter(stage)
      :courses => screens.show(:course_list)
    }
  }

  <tabs.Tabs
    id="stages"
    class="stages"
    aria-label="Stages"
    items={all_tabs}
    selected={@current}
    on.select={choose(value)}
  >
    view label(tab) {
      if tab is :stage(stage) {
        {stage.title}
        if saved_work.notebook.best(stage) is not none {
          <span class="solved"><Icon name={icons.check}/></span>
        }
      } else {
        // A tab that's selected already sends no `select`, but this one still leads to the list.
        <span class="whole-tab" role="presentation" on.click={choose(:courses)}>"My courses"</span>
      }
    }
  </tabs.Tabs>
}

pub view Brief() {
  <div class="brief">
    if play.stage is :course(_, _) { <BackToList/> }
    <p>
      if play.stage is :course(_, course) { <b class="name">{course.name}</b> }
      {wording.brief(play.stage)}
    </p>
    if play.stage.is_puzzle() {
      <span class="score" role="timer">
        <Icon name={icons.leafy_green}/>
        "{play.game.attempt.eaten_count()} of {play.game.attempt.leaves.size} · {wording.clock(play.game.attempt.ticks())}"
      </span>
    }
    <button class="small" on.click={play.start_over()}>
      <Icon name={icons.rotate_ccw}/>"Start over"
    </button>
    if play.stage is :course(id, _) {
      <button class="small" on.click={editor.open(id)}><Icon name={icons.pencil}/>"Edit"</button>
    }
  </div>
}

pub view BackToList() {
  <IconButton label="All my courses" on.click={screens.show(:course_list)}>
    <Icon name={icons.arrow_left}/>
  </IconButton>
}

pub view Verdict() {
  live outcome = play.game.attempt.outcome

  // The card keeps out of the way of the first tortoise.
  live is_above = play.game.top.tortoises[0].body.center.y > 0.6 * table_height

  <div class="verdict" class.above={@is_above} role="status">
    match @outcome {
      :undecided => {}
      :solved => <Victory/>
      :woke_sleeper => <div class="card">
        <div>
          <h2>"You woke Grandpa!"</h2>
          <p>"Choose him on the bench, and see which rhythm he sleeps through."</p>
        </div>
        <div class="row">
          <button class="primary" autofocus on.click={play.start_over()}>"Try again"</button>
          if play.stage is :course(_, _) {
            <button on.click={screens.show(:course_list)}>"Back to my courses"</button>
          }
        </div>
      </div>
    }
  </div>
}

view Victory() {
  <div class="card">
    <div>
      <h2>"Munch, munch!"</h2>
      <p>"All eaten in {wording.clock(play.game.attempt.ticks())}."</p>
      if saved_work.notebook.best(play.stage) is some(best) and best < play.game.attempt.ticks() {
        <p class="muted">"Your best is {wording.clock(best)}."</p>
      } else {
        <p class="muted">"That's your best yet."</p>
      }
    </div>
    <div class="row">
      <button on.click={play.start_over()}>"Try again"</button>
      if play.stage is :course(_, _) {
        <button class="primary" autofocus on.click={screens.show(:course_list)}>
          "Back to my courses"
        </button>
      } else {
        <button class="primary" autofocus on.click={screens.enter(play.stage.next() else :playpen)}>
          if play.stage.next() is none { "Back to the playpen" } else { "Next puzzle" }
        </button>
      }
    </div>
  </div>
}
