import widgets/dialog
import widgets/tabs
import widgets/tooltips
import ./bench
import ./bench_view { BenchView }
import ./buzzer_view { BuzzerView }
import ./course_list_view { CourseList }
import ./courses
import ./drafts
import ./editor_view { EditorView }
import ./keys
import ./play
import ./rules/game { Game }
import ./rules/notebook { Notebook }
import ./saved_work
import ./screens
import ./sharing
import ./sharing_view { Offer }
import ./stage_view { Brief, StageTabs, Verdict }
import ./tab_row_view { TabRow }
import ./table_view { TableView }
import ./toolbar_view { Toolbar }
import ./warning_view { Warnings }

// A drag only comes from a pointer that moves on the table, and time only passes with the frames.
claim never uses Game.press except [TableView]
claim never uses Game.begin_drag except [TableView]
claim never uses Game.drag_to except [TableView]
claim never uses Game.advance except [play.run_table]

// Only the bench restyles a tortoise, so no change gets round Undo.
claim never uses play.restyle except [bench.restyle, bench.continue_stroke, bench.take_back]
claim never uses Game.comb_all_alike except [play.comb_all_alike]
claim never uses play.comb_all_alike except [bench.comb_all_alike]

// Nor does it do so without a look at what other tabs have saved.
claim before play.restyle(_) { saved_work.read_again called }
claim before play.comb_all_alike() { saved_work.read_again called }

// Deleting a course asks first.
claim never uses Notebook.delete_course except [courses.delete]
claim before courses.delete(_) { dialog.confirm returned true }

// A course is only added by New course, or by agreeing to an offer. Opening a link can't.
claim never uses Notebook.add_course except [courses.add]
claim never uses courses.add except [courses.create, sharing.accept]
claim never uses sharing.accept except [Offer]

view Page() {
  <main class="dark workshop" on.keydown={keys.press(event)}>
    <header>
      <h1>"Tortoises on Brush Feet"</h1>
      <TabRow><StageTabs/></TabRow>
      <Toolbar/>
    </header>
    <tabs.Panel id="stages" class="panel">
      match screens.screen {
        :playing => <Playing/>
        :course_list => <CourseList/>
        :editor => if drafts.current is some(draft) { <EditorView draft={draft}/> }
        :offer(course) => <Offer course={course}/>
      }
    </tabs.Panel>
    <dialog.ConfirmDialog/>
    <tooltips.Tooltips/>
  </main>
}

view Playing() {
  <div class="floor">
    <div class="play-area">
      <Warnings key={play.stage.key}/>
      <Brief/>
      <div class="stage"><TableView/><Verdict/></div>
      <BuzzerView/>
    </div>
    <BenchView/>
  </div>
}
