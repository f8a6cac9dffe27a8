import widgets/toasts
import widgets/tooltips
import ./views/facets { Facets }
import ./views/gallery { Gallery }
import ./views/sketch_pad { SketchPad }
import ./views/tray_panel { TrayPanel }

view Page() {
  <main>
    <div class="sidebar">
      <header>
        <img src="/favicon.svg" alt="" width="36" height="36"/>
        <h1>"Icons That Stay Distinct"</h1>
      </header>
      <SketchPad/>
      <Facets/>
    </div>
    <Gallery/>
    <TrayPanel/>
    <toasts.ToastList/>
    <tooltips.Tooltips/>
  </main>
}
