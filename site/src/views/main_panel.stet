import widgets/tabs
import ../desk
import ./facts_table { FactsTable }
import ./report { Report }

type Sheet = draft | facts

pub view MainPanel() {
  var sheet = Sheet.draft

  <div class="tabbed">
    <tabs.Tabs
      id="main"
      aria-label="Workpaper"
      items={Sheet.all}
      selected={@sheet}
      on.select={@sheet = value}
    >
      view label(item) {
        if item == :draft { "Draft" } else { "Facts ({desk.facts.size})" }
      }
    </tabs.Tabs>
    <tabs.Panel
      id="main"
      key={@sheet}
      class={if @sheet == :draft { "reading-desk" } else { "panel" }}
    >
      if @sheet == :draft { <Report/> } else { <FactsTable/> }
    </tabs.Panel>
  </div>
}
