// Explains a share, by following it down from the whole estate.
import ../../src/estates { ShownEstate }
import ../../src/report { ShownPerson }
import ./lineage
import ./wording

pub view Explanation(estate: ShownEstate, person: ShownPerson) {
  <ol class="steps">
    for ancestor in lineage.line_to(estate, person) {
      <li>
        <b class="fraction">
          {ancestor.portion.map(it => wording.short_fraction(it.fraction)) else "–"}
        </b>
        <p>{step(estate, ancestor)}</p>
      </li>
    }
  </ol>
  if person.at_most is some(most) {
    <p class="outlook alert warning">
      "It could reach {wording.part_of_estate(most)}, if the open questions turn up nobody else."
    </p>
  } else if person.standing == :inherits {
    <p class="outlook alert success">"No open question can change this share."</p>
  }
}

fn step(estate: ShownEstate, person: ShownPerson) -> Text {
  name = wording.name_of(person)
  match person.standing {
    :inherits => "{name} is living, and inherits this share."
    :passes_down => passing_down(estate, person)
    :held if person.details.status == :unknown => "{name} may be living, so this share is held."
    :held => "This is held until all of {name}'s children are listed."
    :waiting => "{name}'s share can't be worked out until then."
    :drops_out => "{name} has died and has no living descendants, so this branch drops out."
    :without_heir => "{name} has no living descendants, so the estate is left without an heir."
  }
}

fn passing_down(estate: ShownEstate, parent: ShownPerson) -> Text {
  name = wording.name_of(parent)
  subject = if parent.generation == 0 {
    "{name}'s estate"
  } else {
    "{name} has died, so this share"
  }

  ways = lineage.branch_count(estate, parent)
  var text = if ways == 1 {
    "{subject} passes whole to one branch."
  } else {
    "{subject} is split equally into {ways} branches."
  }

  for child in lineage.children(estate, parent) {
    if child.standing == :drops_out {
      text.add(" {wording.name_of(child)}'s branch has no survivors, and isn't counted.")
    }
  }

  text
}

// Gives just the last step, for someone whom a share reaches.
pub fn in_brief(estate: ShownEstate, person: ShownPerson) -> Text {
  parent = lineage.find(estate, person.parent_id) else return "The whole estate"
  source = match parent.portion {
    some(portion) if portion.fraction != "1" => "{wording.name_of(parent)}'s {portion.fraction}"
    else => if parent.generation == 0 {
      "the estate"
    } else {
      "the estate, through {wording.name_of(parent)}"
    }
  }

  ways = lineage.branch_count(estate, parent)
  if ways == 1 { "All of {source}" } else { "1/{ways} of {source}" }
}
