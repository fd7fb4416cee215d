// The link to a course of mine, and the offer of somebody else's.
import browser
import widgets/dialog
import ./paint/plan_picture { paint_plan }
import ./paint/scenery { picture_height, picture_width }
import ./paint/shapes { Pen, keep_painting }
import ./rules/course { Course }
import ./screens
import ./sharing { Share }
import ./table_view { Boards }
import ./warning_view { Warnings }
import ./wording

pub view ShareDialog(share: Share) {
  <dialog.Dialog class="share" aria-label="Share {share.name}" on.close={sharing.close()}>
    <h2>"Share “{share.name}”"</h2>
    <p>
      "This link holds the course's name and layout, with none of your combing there or your times."
    </p>
    <input aria-label="Link" readonly value={share.link} on.mount={element.select()}/>
    <p role="status">
      match share.is_copied {
        some(true) => "The link is copied."
        some(false) => "This browser wouldn't copy the link, so copy it from here."
        none => {}
      }
    </p>
    <button class="primary" on.click={sharing.close()}>"Done"</button>
  </dialog.Dialog>
}

pub view Offer(course: Course) {
  fn paint(pen: Pen) {
    if screens.screen is :offer(offered) { paint_plan(pen, offered.plan, none) }
  }

  <section class="offer" aria-label="A shared course">
    <Warnings/>
    <header>
      <div>
        <h2>{course.name}</h2>
        <p>"Someone has shared this course with you."</p>
      </div>
      <button on.click={screens.enter(:playpen)}>"No thanks"</button>
      <button class="primary" on.click={sharing.accept(course)}>"Add to my courses"</button>
    </header>
    <Boards>
      <canvas
        id="table"
        role="img"
        aria-label="The layout: {course.plan.pieces.map(wording.piece_report).join("; ")}"
        on.mount={await keep_painting(element, picture_width, picture_height, paint)}
      ></canvas>
    </Boards>
  </section>
}
