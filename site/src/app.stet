import widgets/tooltips
import ./board/board { Board }

view Page() {
  <div class="app dark">
    <header><h1>"Pixel Format Plumbing"</h1></header>
    <main><Board/></main>
    <tooltips.Tooltips/>
  </div>
}
