import widgets/dialog
import widgets/toasts
import widgets/tooltips
import ./board/board { Board }
import ./commands
import ./panels/side_panel { SidePanel }
import ./swatches/bench { Bench }
import ./toolbar { Toolbar }

view Page() {
  <div class="app dark" on.keydown={commands.press(event)}>
    <Toolbar/>
    <main>
      <Board/>
      <Bench/>
      <SidePanel/>
    </main>
    <dialog.ConfirmDialog/>
    <toasts.ToastList/>
    <tooltips.Tooltips/>
  </div>
}
