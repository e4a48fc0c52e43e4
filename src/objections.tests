// Makes up events that may be impossible, and says what the model has against each.
import random
import time { Date }
import ./model { Model, without_repeats }
import ./register { Grant, Occurrence }

type Kind = birth | adoption | death | creation | award | renunciation

// Awards are tried twice as often as the others.
const kinds: List<Kind> = [:birth, :adoption, :death, :creation, :award, :award, :renunciation]

// Makes up an event without asking whether it could happen. It may name a person or a title that
// doesn't exist yet. Also returns every true objection to it, in the words of a refusal.
pub fn invent_blindly(model: Model, edit rng: random.Rng, date: Date) -> (Occurrence, List<Text>) {
  (population, title_count) = (model.is_male.size, model.dignities.size)
  person = if rng.below(3) == 0 { population } else { rng.below(population) }
  position = if rng.below(3) == 0 { title_count } else { rng.below(title_count + 1) }
  parents = List.filled_by([0, 1, 1, 2, 2, 3][rng.below(6)], _ => rng.below(population + 1))
  (name, title, parent_names) = ("P{person}", "T{position}", parents.map(parent => "P{parent}"))

  var objections = List<Text>()
  occurrence: Occurrence = match kinds[rng.below(kinds.size)] {
    :birth => {
      if person < population { objections.push("there's already someone named {name}") }
      for parent in parents {
        can_be_dead =
          model.died.get(parent) is some(died) and (model.is_male[parent] or died == date)
        if not can_be_dead {
          objections.append(model.absence(parent))
        } else if model.is_long_dead(parent, date) {
          objections.push(
            "P{parent} died on {model.died[parent]}, more than 365 days before this birth"
          )
        }
      }

      objections.append(model.second_links(parents, person))
      objections.append(model.rivalries(parents))
      :birth(name, :female, parent_names)
    }
    :adoption => {
      if parents.is_empty() or parents.size >= 3 {
        objections.push("an adoption needs one or two adopters, but this has {parents.size}")
      }

      for id in parents + [person] { objections.append(model.absence(id)) }
      for parent in parents.filter(each => each >= person) {
        objections.push("P{parent} has to be older than {name} to adopt them")
      }

      objections.append(model.second_links(parents, person))
      :adoption(name, parent_names)
    }
    :death => {
      objections.append(model.absence(person))
      :death(name)
    }
    :creation => {
      objections.append(model.absence(person))
      if position < title_count { objections.push("there's already a title named {title}") }
      :creation(Grant { title, founder: name, rule: :males_only })
    }
    :award => {
      objections.append(model.objections_to_award(position, person))
      :award(title, name)
    }
    :renunciation => {
      objections.append(model.absence(person))
      if position == title_count {
        objections.push("no title named {title} has been created by then")
      } else if model.dignities[position].renounced.has(person) {
        objections.push("{name} has already renounced {title}")
      }

      if rng.below(2) == 0 { return (:renunciation(name, title), objections) }

      // Any other objection comes first.
      if objections.is_empty() and not model.is_qualified(model.dignities[position], person) {
        objections.push(
          "{name} can't renounce {title} with descendants, since its terms don't qualify them"
        )
      }

      :renunciation_with_descendants(name, title)
    }
  }

  (occurrence, objections)
}

fn Model.absence(self, person: Int) -> List<Text> {
  if person >= @is_male.size { return ["P{person} hasn't been born by then"] }
  if @died.has(person) { ["P{person} is dead by then"] } else { [] }
}

fn Model.objections_to_award(self, position: Int, person: Int) -> List<Text> {
  title = "T{position}"
  dignity = @dignities.get(position) else return ["no title named {title} has been created by then"]
  match dignity.takers {
    [] => ["{title} can't be awarded, since it's extinct"]
    [holder] => ["{title} can't be awarded, since p{holder} holds it"]
    _ if person >= @is_male.size => @absence(person)
    _ if dignity.takers.has(person) => []
    else => {
      among = dignity.takers.map(heir => "p{heir}").join("; ")
      ["P{person} isn't a co-heir to {title}, which is suspended among {among}"]
    }
  }
}

fn Model.second_links(self, parents: [Int], child: Int) -> List<Text> {
  parents
    .filter(
      parent => parents.count(other => other == parent) > 1
        or @links.any(link => link.parent == parent and link.child == child)
    )
    .map(parent => "P{parent} is already a parent of P{child}")
}

fn Model.rivalries(self, parents: [Int]) -> List<Text> {
  known = without_repeats(parents).filter(parent => parent < @is_male.size)
  known.flat_map(one => {
    role = if @is_male[one] { "father" } else { "mother" }
    known
      .filter(other => other != one and @is_male[other] == @is_male[one])
      .map(other => "P{one} and P{other} can't both be the {role}")
  })
}
