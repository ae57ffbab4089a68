// The outline beside the rest of the page, or above it in a narrow window.
import extra/panes { Pane, Panes }
import widgets/tabs
import ../navigation { Tab }
import ./assembly_tab { AssemblyTab }
import ./holiday_list { MissingHolidays }
import ./lifts_tab { LiftsTab }
import ./orders_tab { OrdersTab }
import ./outline_pane { OutlinePane }
import ./plan_menu { UnreadablePlan }
import ./schedule_tab { ScheduleTab }
import ./yard_tab { YardTab }

const layout = [
  Pane { label: "Outline", size: 424, least: 340 },
  Pane { label: "Details", least: 480 },
]

// The styles do the stacking, since different markup would lose what's being typed at a resize.
pub view Workspace() {
  <Panes panes={layout} class="workspace">
    view pane(index) {
      if index == 0 { <OutlinePane/> } else { <Details/> }
    }
  </Panes>
}

view Details() {
  <div class="details" id="details">
    <tabs.Tabs
      id="views"
      class="tab-row"
      aria-label="Views"
      items={Tab.all}
      selected={navigation.tab}
      on.select={navigation.open(value)}
    >
      view label(tab) { {tab.label} }
    </tabs.Tabs>
    <tabs.Panel id="views" class="tab-body">
      <UnreadablePlan/>
      <MissingHolidays/>
      match navigation.tab {
        :assembly => <AssemblyTab/>
        :lifts => <LiftsTab/>
        :schedule => <ScheduleTab/>
        :orders => <OrdersTab/>
        :yard => <YardTab/>
      }
    </tabs.Panel>
  </div>
}
