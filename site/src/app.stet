import site
import ./views/backdrop { Backdrop }
import ./views/timeline { Timeline }

const config = site.Config { wasm: ["site/src/paint/landscape"] }

view Page() {
  <div class="app dark">
    <header><h1>"Seeding the Mineral Terraces"</h1></header>
    <main>
      <Backdrop/>
      <Timeline/>
    </main>
  </div>
}
