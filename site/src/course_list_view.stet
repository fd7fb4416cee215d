// The list of the player's own courses.
import fields
import icons { Icon }
import extra/data_table
import ./courses
import ./editor
import ./icon_button { IconButton }
import ./rules/course { CourseId }
import ./saved_work
import ./sharing
import ./sharing_view { ShareDialog }
import ./warning_view { Warnings }
import ./wording

data Row { id: CourseId, name: Text, best: Int? }
Row is fields.Fields

pub view CourseList() {
  live rows = saved_work.notebook.courses.map((id, kept) => Row {
    id,
    name: kept.course.name,
    best: saved_work.notebook.best(:course(id, kept.course)).map(ticks => Int(ticks)),
  })

  live columns = [
    data_table.column("name", "Course", cell_class: "wrap"),
    data_table.column("best", "Best time"),
    data_table.actions_column("Actions", width: 230),
  ]

  live listing = data_table.table(@rows, row => row.id, @columns)

  <section class="courses" aria-label="My courses" tabindex="-1">
    <Warnings/>
    <header>
      <h2>"My courses"</h2>
      <button class="primary" on.click={courses.create()}>
        <Icon name={icons.plus}/>"New course"
      </button>
    </header>
    if @rows.is_empty() {
      <p class="empty">
        if saved_work.is_unreadable {
          "Press New course to lay out a course, or open a link from a friend."
        } else {
          "You have no courses yet. Press New course to lay one out, or open a link from a friend."
        }
      </p>
    } else {
      <data_table.Table table={@listing} label="Courses">
        view cell(row, field) {
          match field {
            "name" => <span class="name">{row.name}</span>
            "best" => <span class="best">
              if row.best is some(best) { {wording.clock(best)} } else { "None yet" }
            </span>
            else => <Actions id={row.id} name={row.name}/>
          }
        }
      </data_table.Table>
      if @listing.page_count > 1 { <data_table.Footer table={@listing}/> }
    }
  </section>
  if sharing.shown is some(share) { <ShareDialog share={share}/> }
}

view Actions(id: CourseId, name: Str) {
  <div class="actions">
    <button class="small" aria-label="Play {name}" on.click={courses.enter(id)}>
      <Icon name={icons.play}/>"Play"
    </button>
    <IconButton label="Edit {name}" on.click={editor.open(id)}>
      <Icon name={icons.pencil}/>
    </IconButton>
    <IconButton label="Share {name}" on.click={sharing.share(id)}>
      <Icon name={icons.share_2}/>
    </IconButton>
    <IconButton label="Delete {name}" on.click={courses.ask_to_delete(id)}>
      <Icon name={icons.trash_2}/>
    </IconButton>
  </div>
}
