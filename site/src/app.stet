import widgets/tooltips
import ./bench_view { BenchView }
import ./buzzer_view { BuzzerView }
import ./table_view { TableView }

view Page() {
  <main class="dark workshop">
    <header><h1>"Tortoises on Brush Feet"</h1></header>
    <div class="floor">
      <div class="play-area"><TableView/><BuzzerView/></div>
      <BenchView/>
    </div>
    <tooltips.Tooltips/>
  </main>
}
