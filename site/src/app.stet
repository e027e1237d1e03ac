import widgets/toasts
import widgets/tooltips
import ./board/board { Board }
import ./panels/side_panel { SidePanel }
import ./swatches/bench { Bench }
import ./toolbar { Toolbar }

view Page() {
  <div class="app dark">
    <Toolbar/>
    <main>
      <Board/>
      <Bench/>
      <SidePanel/>
    </main>
    <toasts.ToastList/>
    <tooltips.Tooltips/>
  </div>
}
