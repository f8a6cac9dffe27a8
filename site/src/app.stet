import widgets/toasts
import widgets/tooltips
import ./views/export_dialog { ExportDialog }
import ./views/facets { Facets }
import ./views/gallery { Gallery }
import ./views/sketch_pad { SketchPad }
import ./views/tray_panel { TrayPanel }

view Page() {
  var is_exporting = false

  <main>
    <div class="sidebar">
      <header>
        <img src="/favicon.svg" alt="" width="36" height="36"/>
        <h1>"Icons That Stay Distinct"</h1>
      </header>
      <SketchPad/>
      <Facets/>
    </div>
    <Gallery/>
    <TrayPanel on.export={@is_exporting = true}/>
    if @is_exporting { <ExportDialog on.close={@is_exporting = false}/> }
    <toasts.ToastList/>
    <tooltips.Tooltips/>
  </main>
}
