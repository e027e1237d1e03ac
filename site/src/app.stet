import widgets/tooltips
import ./board/board { Board }
import ./panels/mismatches { Mismatches }
import ./swatches/bench { Bench }
import ./toolbar { Toolbar }

view Page() {
  <div class="app dark">
    <Toolbar/>
    <main>
      <Board/>
      <Bench/>
      <aside><Mismatches/></aside>
    </main>
    <tooltips.Tooltips/>
  </div>
}
