// One building's handovers in order of date, each with what came before it.
import ./book { Building, Handover }

// `from` had the building until the handover. That may be the collector who it's to.
pub data Step { handover: Handover, from: Text }

// `handovers` are all of the building's own, in any order.
pub fn history_of(building: Building, handovers: [Handover]) -> List<Step> {
  var steps = List<Step>()
  for handover in handovers.sorted_by(each => each.on) {
    from = if steps.last() is some(last) { last.handover.to } else { building.first_collector }
    steps.push(Step { handover, from })
  }

  steps
}
