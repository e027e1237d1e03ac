import widgets/tooltips
import ./board/board { Board }
import ./panels/mismatches { Mismatches }
import ./toolbar { Toolbar }

view Page() {
  <div class="app dark">
    <Toolbar/>
    <main><Board/><aside><Mismatches/></aside></main>
    <tooltips.Tooltips/>
  </div>
}
