// The tabs under the forest.
import widgets/tabs
import ../flight
import ./flock { FlockTable }
import ./nursery { Nursery }
import ./perches { PerchList }
import ./progress { GoalList }

table Topic | label: Str {
  flock     | "Flock"
  perches   | "Perches"
  nest      | "Nest"
  goals     | "Goals"
}

pub view Desk() {
  var topic = Topic.flock

  <section class="sheet desk" aria-label="Plans">
    <tabs.Tabs
      id="desk"
      aria-label="Plans"
      items={Topic.all}
      selected={@topic}
      on.select={@topic = value}
    >
      view label(item) { {item.label} }
    </tabs.Tabs>
    <tabs.Panel id="desk">
      match @topic {
        :flock => <FlockTable/>
        :perches => <fieldset disabled={flight.is_under_way}><PerchList/></fieldset>
        :nest => <fieldset disabled={flight.is_under_way}><Nursery/></fieldset>
        :goals => <GoalList/>
      }
    </tabs.Panel>
  </section>
}
