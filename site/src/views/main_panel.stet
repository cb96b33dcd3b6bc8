import widgets/tabs
import ../desk
import ../selection { Sheet }
import ./facts_table { FactsTable }
import ./report { Report }

pub view MainPanel() {
  <div class="tabbed">
    <tabs.Tabs
      id="main"
      aria-label="Workpaper"
      items={Sheet.all}
      selected={selection.sheet}
      on.select={selection.show_sheet(value)}
    >
      view label(item) {
        if item == :draft { "Draft" } else { "Facts ({desk.facts.size})" }
      }
    </tabs.Tabs>
    <tabs.Panel
      id="main"
      key={selection.sheet}
      class={if selection.sheet == :draft { "reading-desk" } else { "panel" }}
    >
      if selection.sheet == :draft { <Report/> } else { <FactsTable/> }
    </tabs.Panel>
  </div>
}
