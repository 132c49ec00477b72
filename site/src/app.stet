import site
import widgets/tabs
import ./views/goal { Goal, SiteTabs }
import ./views/stage { Stage }
import ./views/timeline { Timeline }

const config = site.Config { wasm: ["site/src/paint/landscape"] }

view Page() {
  <div class="app dark">
    <header>
      <h1>"Seeding the Mineral Terraces"</h1>
      <SiteTabs/>
    </header>
    <tabs.Panel id="sites" class="site">
      <main>
        <Stage/>
        <Timeline/>
      </main>
      <aside>
        <Goal/>
      </aside>
    </tabs.Panel>
  </div>
}
