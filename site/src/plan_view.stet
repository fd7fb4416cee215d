// The layout that's being edited, on a still table.
import browser
import ./editor
import ./paint/plan_picture { paint_plan }
import ./paint/scenery { picture_height, picture_width }
import ./paint/shapes { Pen, keep_painting }
import ./table_view { Boards }

pub view PlanView() {
  fn paint(pen: Pen) {
    if editor.current is some(work) { paint_plan(pen, work.course.plan, work.chosen) }
  }

  <Boards>
    <canvas
      id="table"
      role="img"
      aria-label="The table"
      on.mount={await keep_painting(element, picture_width, picture_height, paint)}
    ></canvas>
  </Boards>
}
