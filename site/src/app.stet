import site
import widgets/tabs
import widgets/toasts
import widgets/tooltips
import ./state/links
import ./views/caption { Caption }
import ./views/goal { Goal, SiteTabs }
import ./views/help { Help }
import ./views/layers { Layers }
import ./views/ledger { Ledger }
import ./views/stage { Stage }
import ./views/timeline { Timeline }
import ./views/tools { Tools }

const config = site.Config { wasm: ["site/src/paint/landscape"] }

task open_page { links.arrive() }

view Page() {
  <div class="app dark" on.keydown={help.hear_key(event)}>
    <header>
      <h1>"Seeding the Mineral Terraces"</h1>
      <SiteTabs/>
      <div class="extras">
        <button class="ghost small" on.click={links.copy_link()}>"Share"</button>
        <Help/>
      </div>
    </header>
    <tabs.Panel id="sites" class="site">
      <main>
        <Stage/>
        <Caption/>
        <Timeline/>
        <Ledger/>
      </main>
      <aside>
        <Goal/>
        <Tools/>
        <Layers/>
      </aside>
    </tabs.Panel>
    <toasts.ToastList/>
    <tooltips.Tooltips/>
  </div>
}
