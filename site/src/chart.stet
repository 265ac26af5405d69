// The family tree as a drawing, with the deceased on the left. The larger the share that passes
// along a line, the thicker it is. On a phone there's no room for a column for each generation, so
// the chart is *stacked*: everyone has a row, and is indented under their parent.
import extra/zoomable { Zoomable }
import ../../share/direction { direction_safe }
import ../../src/estates { ShownEstate }
import ../../src/report { ShownPerson }
import ./chart_layout
import ./wording

const card_width = 172.0
const card_height = 54.0
const column_width = 212.0
const indent = 40.0
const row_height = 68.0
const margin = 16.0

// A small tree is drawn on a sheet of this width, so that it isn't blown up to fill the frame.
const least_width = 800.0
const least_stacked_width = 340.0
const max_name_length = 18

// `x` and `y` are the middle of the card's left edge.
data Card { key id: Int, person: ShownPerson, x: F64, y: F64 }

fn cards_for(people: [ShownPerson], is_stacked: Bool) -> List<Card> {
  step = if is_stacked { indent } else { column_width }
  rows = chart_layout.rows(people.map(person => person.generation))
  List.filled_by(people.size, at => Card {
    id: people[at].id,
    person: people[at],
    x: margin + F64(people[at].generation) * step,
    y: margin + card_height / 2.0 + (if is_stacked { F64(at) } else { rows[at] }) * row_height,
  })
}

pub fn is_phone() -> Bool { Window.matches_media("(max-width: 640px)") }

pub view Chart(estate: ShownEstate, selected_id: Int, on.select: Int) {
  var is_stacked = is_phone()
  live cards = cards_for(estate.report.people, @is_stacked)
  live sheet_width = if @is_stacked { least_stacked_width } else { least_width }
  live width = max(@sheet_width, (@cards.map(card => card.x).max() else 0.0) + card_width + margin)
  live height = (@cards.map(card => card.y).max() else 0.0) + card_height / 2.0 + margin

  task follow_width {
    loop {
      await Window.wait_for(["resize"])
      @is_stacked = is_phone()
    }
  }

  <Zoomable label="Family tree" class="chart">
    <svg viewBox="0 0 {@width} {@height}">
      for card in @cards {
        if @cards.first_where(other => other.id == card.person.parent_id) is some(parent) {
          <Line parent={parent} child={card} is_stacked={@is_stacked}/>
        }
      }
      for card in @cards {
        <PersonCard
          card={card}
          is_selected={card.id == selected_id}
          on.select={on.select(card.id)}
        />
      }
    </svg>
  </Zoomable>
}

fn route(parent: Card, child: Card, is_stacked: Bool) -> Text {
  if is_stacked {
    return "M {parent.x + indent / 2.0} {parent.y + card_height / 2.0} V {child.y} H {child.x}"
  }

  start = parent.x + card_width
  bend = (start + child.x) / 2.0
  "M {start} {parent.y} C {bend} {parent.y} {bend} {child.y} {child.x} {child.y}"
}

view Line(parent: Card, child: Card, is_stacked: Bool) {
  <path
    class="line line-{child.person.standing.name}"
    d={route(parent, child, is_stacked)}
    stroke-width={1.5 + (child.person.portion?.percent else 0.0) / 6.0}
  />
}

view PersonCard(card: Card, is_selected: Bool, on.select) {
  live person = card.person

  <g
    class="person person-{@person.standing.name}"
    transform="translate({card.x} {card.y - card_height / 2.0})"
    role="button"
    tabindex="0"
    aria-label="{wording.name_of(@person)}: {wording.summary(@person)}"
    aria-pressed={is_selected}
    on.click={on.select()}
    on.keydown.enter={on.select()}
    on.keydown.space.prevent={on.select()}
  >
    <rect class="ring" x="-4" y="-4" width={card_width + 8.0} height={card_height + 8.0} rx="12"/>
    <rect class="face" width={card_width} height={card_height} rx="8"/>
    <text class="name" x="12" y="23">{direction_safe(shortened(@person.details.name))}</text>
    <text class="summary" x="12" y="41">{wording.summary(@person)}</text>
  </g>
}

// A drawing's text doesn't wrap.
fn shortened(name: Str) -> Text {
  if name.char_count() <= max_name_length { return name }
  var start = ""
  for letter in name.chars {
    if start.char_count() < max_name_length - 1 { start.push_char(letter) }
  }

  "{start}…"
}

expect shortened("Zoë Alexandra Montgomery") == "Zoë Alexandra Mon…"
