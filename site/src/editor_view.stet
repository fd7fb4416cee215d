// The screen on which a course is laid out.
import icons { Icon }
import ./courses
import ./drafts { Draft }
import ./editor
import ./icon_button { IconButton }
import ./piece_view { PieceView }
import ./plan_view { PlanView }
import ./rules/cast { Character }
import ./rules/piece { Toy }
import ./rules/plan { smallest_pot }
import ./saved_work
import ./stage_view { BackToList }
import ./typing
import ./warning_view { Warnings }
import ./wording

pub view EditorView(draft: Draft) {
  <div class="floor" on.focusin={typing.forget_numbers()}>
    <div class="play-area">
      <Warnings/>
      <div class="heading">
        <BackToList/>
        <input
          aria-label="Name"
          value={typing.name else Text(draft.course.name)}
          on.input={editor.type_name(value)}
          on.blur={editor.finish_name()}
          on.keydown.enter={editor.finish_name()}
        />
        <span class="best">
          if saved_work.notebook.best(:course(draft.id, draft.course)) is some(best) {
            "Best {wording.clock(best)}"
          }
        </span>
        <IconButton label="Undo" disabled={not draft.can_undo()} on.click={editor.take_back()}>
          <Icon name={icons.undo_2}/>
        </IconButton>
        <button class="primary" on.click={courses.enter(draft.id)}>
          <Icon name={icons.play}/>"Play"
        </button>
      </div>
      <PlanView/>
      <p class="sr-only" role="status">
        if draft.chosen is some(piece) { {wording.piece_report(piece)} }
      </p>
      <p class="refusal" role="alert">{editor.refusal.map(wording.refusal) else ""}</p>
      <Supplies draft={draft}/>
    </div>
    <PieceView draft={draft}/>
  </div>
}

view Supplies(draft: Draft) {
  live present = draft.course.plan.pieces.filter_map(it => it.toy()?.character)

  <div class="supplies" role="group" aria-label="Add a piece">
    <button class="small" aria-label="Add a pot" on.click={editor.add(:pot(smallest_pot))}>
      <Icon name={icons.plus}/>"Pot"
    </button>
    <button class="small" aria-label="Add a lettuce" on.click={editor.add(:lettuce)}>
      <Icon name={icons.plus}/>"Lettuce"
    </button>
    for character in Character.all if not @present.has(character) {
      <button
        class="small"
        aria-label="Add {character.label}"
        on.click={editor.add(:tortoise(Toy { character }))}
      >
        <Icon name={icons.plus}/>{character.label}
      </button>
    }
  </div>
}
