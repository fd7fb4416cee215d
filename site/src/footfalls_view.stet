// What the chosen tortoise's tufts have been doing, which shows while it's on its feet.
import browser
import ./paint/belly { contact_color }
import ./paint/shapes { Pen, keep_painting }
import ./paint/tape_picture { paint_tape, tape_height, tape_width }
import ./play
import ./rules/contact { Contact }

fn paint(pen: Pen) { paint_tape(pen, play.footfalls, play.hairdo) }

pub view FootfallsView() {
  live percents = play.footfalls.percents()

  <figure>
    <figcaption>"Each tuft's last two seconds"</figcaption>
    <canvas
      id="tape"
      aria-hidden="true"
      on.mount={await keep_painting(element, tape_width, tape_height, paint)}
    ></canvas>
    <ul class="legend">
      for contact in Contact.all {
        <li>
          <span class="swatch" style.background={contact_color(contact)}></span>
          "{@percents[Int(contact)]}% {contact.name}"
        </li>
      }
    </ul>
  </figure>
}
