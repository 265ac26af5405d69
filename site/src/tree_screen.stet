// The family tree, as a chart or an outline, beside whoever is selected in it.
import extra/tree_view
import widgets/tabs
import ../../src/estates { ShownEstate }
import ../../src/report { ShownPerson }
import ./chart { Chart }
import ./estate_header { EstateHeader }
import ./layout { EstateLayout }
import ./lineage
import ./person_panel { PersonPanel }
import ./wording

table Display | label: Str {
  chart       | "Chart"
  outline     | "Outline"
}

view TreeScreen(id: Text, edit person: Int = 0) at "/estates/{id}/tree" in EstateLayout {
  live estate = await Server.estates.show(id)
  live selected = lineage.find(@estate, @person) else @estate.report.people[0]

  // On a phone, the outline shows more people at once.
  var display: Display = if chart.is_phone() { :outline } else { :chart }

  // In a narrow window the panel is below the tree, where a change would go unseen.
  fn select(person_id: Int) {
    @person = person_id
    if Window.matches_media("(max-width: 959px)") { Window.scroll_into_view("person-panel") }
  }

  <EstateHeader estate={@estate} current="Tree"/>
  <div class="with-aside">
    <div class="stack">
      <tabs.Tabs
        id="display"
        class="segmented"
        aria-label="Show the tree as"
        items={Display.all}
        selected={@display}
        on.select={@display = value}
      >
        view label(choice) { <span>{choice.label}</span> }
      </tabs.Tabs>
      <tabs.Panel id="display">
        match @display {
          :chart => <Chart estate={@estate} selected_id={@selected.id} on.select={select(value)}/>
          :outline => <Outline
            estate={@estate}
            selected_id={@selected.id}
            on.select={select(value)}
          />
        }
      </tabs.Panel>
    </div>
    <PersonPanel estate={@estate} person={@selected} key={@selected.id}/>
  </div>
}

view Outline(estate: ShownEstate, selected_id: Int, on.select: Int) {
  <tree_view.Tree
    class="outline"
    items={[outline_item(estate, estate.report.people[0])]}
    label="Family tree"
    selected="{selected_id}"
    selects_branches={true}
    on.select={if value.to_int() is some(id) { on.select(id) }}
  />
}

fn outline_item(estate: ShownEstate, person: ShownPerson) -> tree_view.Item {
  tree_view.Item {
    id: "{person.id}",
    label: wording.name_of(person),
    detail: wording.summary(person),
    children: lineage.children(estate, person).map(child => outline_item(estate, child)),
    starts_open: true,
  }
}
