// Choosing a stage, what it asks for, and how it turned out.
import icons { Icon }
import widgets/tabs
import ./play
import ./rules/body { table_height }
import ./rules/stages { built_in }
import ./wording

pub view StageTabs() {
  <tabs.Tabs
    id="stages"
    class="stages"
    aria-label="Stages"
    items={built_in}
    selected={play.stage}
    on.select={play.enter(value)}
  >
    view label(stage) {
      {stage.title}
      if play.notebook.best(stage) is not none {
        <span class="solved"><Icon name={icons.check}/></span>
      }
    }
  </tabs.Tabs>
}

pub view Brief() {
  <div class="brief">
    <p>{wording.brief(play.stage)}</p>
    if play.stage.is_puzzle() {
      <span class="score" role="timer">
        <Icon name={icons.leafy_green}/>
        "{play.game.attempt.eaten_count()} of {play.game.attempt.leaves.size} · {wording.clock(play.game.attempt.ticks())}"
      </span>
    }
    <button class="small" on.click={play.start_over()}>
      <Icon name={icons.rotate_ccw}/>"Start over"
    </button>
  </div>
}

pub view Verdict() {
  live outcome = play.game.attempt.outcome

  // The card keeps out of the way of the first tortoise.
  live is_above = play.game.top.tortoises[0].body.center.y > 0.6 * table_height

  <div class="verdict" class.above={@is_above} role="status">
    match @outcome {
      :undecided => {}
      :solved => <Victory/>
      :woke_sleeper => <div class="card">
        <div>
          <h2>"You woke Grandpa!"</h2>
          <p>"Choose him on the bench, and see which rhythm he sleeps through."</p>
        </div>
        <button class="primary" autofocus on.click={play.start_over()}>"Try again"</button>
      </div>
    }
  </div>
}

view Victory() {
  <div class="card">
    <div>
      <h2>"Munch, munch!"</h2>
      <p>"All eaten in {wording.clock(play.game.attempt.ticks())}."</p>
      if play.notebook.best(play.stage) is some(best) and best < play.game.attempt.ticks() {
        <p class="muted">"Your best is {wording.clock(best)}."</p>
      } else {
        <p class="muted">"That's your best yet."</p>
      }
    </div>
    <div class="row">
      <button on.click={play.start_over()}>"Try again"</button>
      <button class="primary" autofocus on.click={play.enter(play.stage.next() else :playpen)}>
        if play.stage.next() is none { "Back to the playpen" } else { "Next puzzle" }
      </button>
    </div>
  </div>
}
