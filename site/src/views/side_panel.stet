import widgets/tabs
import ../selection { Panel }
import ./breakdowns_panel { BreakdownsPanel }
import ./checks_panel { ChecksPanel }
import ./sign_off_panel { SignOffPanel }
import ./sums_panel { SumsPanel }
import ./tag_panel { TagPanel }

pub view SidePanel() {
  <div class="tabbed">
    <tabs.Tabs
      id="side"
      aria-label="Review"
      items={Panel.all}
      selected={selection.panel}
      on.select={selection.show_panel(value)}
    >
      view label(panel) { "{panel.label}" }
    </tabs.Tabs>
    <tabs.Panel id="side" key={selection.panel} class="panel">
      match selection.panel {
        :checks => <ChecksPanel/>
        :tag => <TagPanel/>
        :sums => <SumsPanel/>
        :breakdowns => <BreakdownsPanel/>
        :sign_off => <SignOffPanel/>
      }
    </tabs.Panel>
  </div>
}
