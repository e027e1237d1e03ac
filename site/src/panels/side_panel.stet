import widgets/tabs
import ../workspace
import ./converter_list { ConverterList }
import ./inspector { Inspector }
import ./losses { Losses }
import ./mismatches { Mismatches }

type Topic = mismatches | losses | converters

var topic = Topic.mismatches

pub view SidePanel() {
  <aside aria-label="Report">
    <Inspector/>
    <tabs.Tabs
      id="topics"
      aria-label="Topics"
      items={Topic.all}
      selected={@topic}
      on.select={@topic = value}
    >
      view label(tab) {
        match tab {
          :mismatches => <Counted
            label="Mismatches"
            count={workspace.report.mismatch_count}
            tone="danger"
            tone_at_zero={if workspace.report.is_all_clean { "success" } else { "muted" }}
          />
          :losses => <Counted
            label="Depth losses"
            count={workspace.report.losses.size}
            tone="warning"
          />
          :converters => "Converters"
        }
      }
    </tabs.Tabs>
    <tabs.Panel id="topics">
      match @topic {
        :mismatches => <Mismatches/>
        :losses => <Losses/>
        :converters => <ConverterList/>
      }
    </tabs.Panel>
  </aside>
}

view Counted(label: Str, count: Int, tone: Literal, tone_at_zero: Literal = "success") {
  "{label} "
  <span class="badge {if count == 0 { tone_at_zero } else { tone }}">"{count}"</span>
}
