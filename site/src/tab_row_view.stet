// A frame for the stages' tabs, which may not fit. It has an arrow at each end where the row goes
// on.
import browser
import icons { Icon }
import ./play
import ./screens

// An arrow covers this many pixels of the row.
const arrow_width = 44.0

pub view TabRow(children: view()) {
  var row: browser.Element? = none
  var has_more_before = false
  var has_more_after = false

  // Ticking a puzzle widens its tab, which moves the others along.
  fn watch(frame: HTMLElement) {
    tabs = frame.query_selector("[role=tablist]") else panic("there's no row of tabs")
    @row = tabs
    tabs.on_scroll(_ => measure())
    observer = ResizeObserver(_ => show_current())
    observer.observe(tabs)
    for tab in tabs.query_selector_all("[role=tab]") { observer.observe(tab) }
  }

  task follow_current {
    restart on play.stage, screens.screen

    await next_draw()
    show_current()
  }

  fn measure() {
    tabs = @row else return
    @has_more_before = tabs.scroll_left > 1.0
    @has_more_after = F64(tabs.scroll_width - tabs.client_width) - tabs.scroll_left > 1.0
  }

  // `scroll_into_view` would also scroll the page, away from the table.
  fn show_current() {
    tabs = @row else return
    current = tabs.query_selector("[aria-selected=true]") else panic("no tab is selected")
    (box, tab) = (tabs.get_bounding_client_rect(), current.get_bounding_client_rect())
    hidden_before = max(box.left + arrow_width - tab.left, 0.0)
    hidden_after = max(tab.right + arrow_width - box.right, 0.0)
    tabs.scroll_by(left: hidden_after - hidden_before)
    measure()
  }

  fn scroll_along(direction: F64) {
    tabs = @row else return
    tabs.scroll_by(left: direction * (F64(tabs.client_width) - 3.0 * arrow_width))
  }

  // The arrow keys reach every tab, so the Tab key passes over these buttons.
  <div class="tab-row" style.--arrow-width="{arrow_width}px" on.mount={watch(element)}>
    children()
    if @has_more_before {
      <button
        class="plain more before"
        aria-label="Earlier tabs"
        tabindex="-1"
        on.click={scroll_along(-1.0)}
      >
        <Icon name={icons.chevron_left}/>
      </button>
    }
    if @has_more_after {
      <button
        class="plain more after"
        aria-label="More tabs"
        tabindex="-1"
        on.click={scroll_along(1.0)}
      >
        <Icon name={icons.chevron_right}/>
      </button>
    }
  </div>
}
