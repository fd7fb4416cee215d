// The footfalls as a paper tape. Each tuft has a row, and the present is at the right.
import browser
import ../rules/contact { Contact }
import ../rules/footfalls { Footfalls, sample_count }
import ../rules/tortoise { Hairdo, tuft_count }
import ./belly { contact_color }
import ./shapes { Pen }

const key_width = 12.0
const sample_width = 2.5
const row_height = 6.0
pub const tape_width = key_width + sample_width * F64(sample_count)
pub const tape_height = row_height * F64(tuft_count)

pub fn paint_tape(pen: Pen, footfalls: Footfalls, hairdo: Hairdo) {
  pen.fill_style = "#8a8468"
  pen.fill_rect(0, 0, tape_width, tape_height)

  // Tufts of one length wake together, so their rows go together.
  for row, tuft in List.filled_by(tuft_count, i => i).sorted_by(i => Int(hairdo[i].length)) {
    top = F64(row) * row_height
    pen.fill_style = hairdo[tuft].length.color
    pen.fill_rect(0, top, key_width - 1.0, row_height)
    paint_row(pen, footfalls.samples.map(sample => sample[tuft]), top)
  }
}

fn paint_row(pen: Pen, contacts: [Contact], top: F64) {
  var start = 0
  for end in 1..=contacts.size {
    if contacts.get(end) == contacts[start] { continue }
    left = tape_width - F64(contacts.size - start) * sample_width
    pen.fill_style = contact_color(contacts[start])
    pen.fill_rect(left, top + 0.5, F64(end - start) * sample_width, row_height - 1.0)
    start = end
  }
}
