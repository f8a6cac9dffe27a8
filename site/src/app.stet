import ./views/facets { Facets }
import ./views/gallery { Gallery }

view Page() {
  <main>
    <div class="sidebar">
      <header>
        <img src="/favicon.svg" alt="" width="36" height="36"/>
        <h1>"Icons That Stay Distinct"</h1>
      </header>
      <Facets/>
    </div>
    <Gallery/>
  </main>
}
