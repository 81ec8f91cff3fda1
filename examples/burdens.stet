// Uses the library to print each region's burden, and who blocks each session that's left out.
import fair_hours { Brief }

const meeting: [u8] = embed "meeting.json"

fn main() {
  plan = fair_hours.plan(Brief.from_json(meeting))
  for index, region in plan.conference.regions {
    Console.print("{region.name}: {plan.program.burdens[index]}")
  }

  for left_out in plan.unplaced {
    for group in left_out.reason.groups() {
      names = group.map(id => plan.conference.speakers[id].name).join(" and ")
      Console.print("{plan.conference.sessions[left_out.session].title} is blocked by {names}")
    }
  }
}
