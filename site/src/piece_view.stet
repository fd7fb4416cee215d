// The chosen piece's numbers and role, beside the table.
import icons { Icon }
import ./drafts { Draft }
import ./editor
import ./rules/cast { Role }
import ./rules/edits { Measure, measure_of }
import ./rules/piece { Piece, Toy }
import ./typing
import ./wording

pub view PieceView(draft: Draft) {
  live pieces = draft.course.plan.pieces
  live index = @pieces.find_where(it => it == draft.chosen)

  <section class="sheet" aria-label="The chosen piece">
    <select
      aria-label="Piece"
      value={@index}
      on.change={if value is some(i) { editor.choose(@pieces[i]) }}
    >
      if @index is none { <option value="">"Choose a piece"</option> }
      for i, piece in @pieces key i { <option value={i}>{wording.piece_report(piece)}</option> }
    </select>
    if draft.chosen is some(piece) {
      <Numbers piece={piece}/>
      if piece.toy() is some(toy) { <Roles toy={toy}/> }
      <div class="buttons">
        <Steps piece={piece}/>
        <button class="small" on.click={editor.remove()}>
          <Icon name={icons.trash_2}/>"Remove"
        </button>
      </div>
    }
    <p class="advice">
      "Drag a piece to move it, or use the arrow keys, with Shift for longer steps. N chooses the next."
    </p>
  </section>
}

// A number that's refused stays in its field only while the focus goes on to another of these.
view Numbers(piece: Piece) {
  <div
    class="numbers"
    on.focusin={event.stop_propagation()}
    on.keyup.enter={typing.forget_numbers()}
  >
    for measure in Measure.all {
      number = measure_of(piece, measure) else continue
      <label>
        {measure.label}
        <input
          type="number"
          step={if measure == :facing { measure.step } else { 1 }}
          aria-invalid={typing.numbers.has(measure) and editor.refusal is not none}
          value={typing.numbers.get(measure) else "{number}"}
          on.input={typing.set_number(measure, value)}
          on.change={editor.finish_numbers()}
        />
      </label>
    }
  </div>
}

view Steps(piece: Piece) {
  match piece.kind {
    :tortoise(_) => {
      <StepButton measure={:facing} steps={-1}>
        <Icon name={icons.rotate_ccw}/>"Turn left"
      </StepButton>
      <StepButton measure={:facing} steps={1}>
        <Icon name={icons.rotate_cw}/>"Turn right"
      </StepButton>
    }
    :pot(_) => {
      <StepButton measure={:radius} steps={-1}><Icon name={icons.shrink}/>"Smaller"</StepButton>
      <StepButton measure={:radius} steps={1}><Icon name={icons.expand}/>"Larger"</StepButton>
    }
    :lettuce => {}
  }
}

view StepButton(measure: Measure, steps: Int, children: view()) {
  <button class="small" on.click={editor.nudge(measure, steps)}>children()</button>
}

table role_label(role: Role) -> Str {
  :yours   => "Yours"
  :on_loan => "On loan"
  :asleep  => "Asleep"
}

table role_advice(role: Role) -> Str {
  :yours   => "Whoever plays combs this one, and it begins with fresh tufts."
  :on_loan => "Nobody can comb it. It keeps the hairdo that it had in the playpen when it was lent."
  :asleep  => "Waking him loses. He keeps the hairdo that he had in the playpen when he dozed off."
}

view Roles(toy: Toy) {
  <div class="segmented" role="group" aria-label="Role">
    for role in Role.all if role != :asleep or toy.character == :grandpa {
      <button aria-pressed={toy.part.role() == role} on.click={editor.give_role(role)}>
        {role_label(role)}
      </button>
    }
  </div>
  <p class="advice">{role_advice(toy.part.role())}</p>
}
