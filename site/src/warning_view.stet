// Says so while the saved work can't be read, or if the page had to come to this screen.
import ./play
import ./saved_work
import ./screens

pub view Warnings() {
  // A stroke of the comb often ends it. It leaves its room empty, so that the belly doesn't jump.
  var has_shown = false

  task note_shown {
    run while saved_work.is_unreadable

    @has_shown = true
  }

  if saved_work.is_unreadable or @has_shown {
    <p class="alert warning" class.gone={not saved_work.is_unreadable} role="alert">
      "Your saved hairdos, courses and best times can't be read, but you can still play."
    </p>
  }
  if screens.notice is some(notice) { <p class="alert warning" role="alert">{notice}</p> }
}
