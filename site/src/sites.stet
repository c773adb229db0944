// The made-up building sites that the page can open.
import random
import ./calendar
import ./plans { CrewPlan, Pace, Plan, Setback, StartDay }
import ./records { Records }
import ./trades { Trade }

pub data Site { name: Text, story: Text, plan: Plan }

pub fn Site.records(self) -> Records {
  Records { name: @name, dates: calendar.made_up, logs: @plan.records() }
}

fn crew(start: StartDay, days_per_floor: Pace) -> CrewPlan { CrewPlan { start, days_per_floor } }

const harbor_point = Site {
  name: "Harbor Point",
  story: "Every crew works at its own speed.",
  plan: Plan {
    floor_count: 16,
    crews: [crew(0, 3), crew(10, 4), crew(20, 7), crew(60, 2), crew(72, 4), crew(90, 4)],
    setbacks: [
      :called_away(:wiring, 35, 8),
      :short_of_parts(:wiring, 11, 16),
      :short_of_parts(:paint, 3, 9),
    ],
    seed: 7,
  },
}

const mill_yard = Site {
  name: "Mill Yard",
  story: "Parts run short, and crews are called away to other jobs.",
  plan: Plan {
    floor_count: 20,
    crews: [crew(0, 3), crew(10, 4), crew(20, 4), crew(30, 3), crew(45, 4), crew(55, 4)],
    setbacks: [
      :short_of_parts(:wiring, 2, 18),
      :short_of_parts(:wiring, 6, 22),
      :short_of_parts(:wiring, 7, 20),
      :short_of_parts(:wiring, 13, 25),
      :called_away(:paint, 85, 20),
      :short_of_parts(:joinery, 4, 15),
    ],
    seed: 21,
  },
}

const linden_court = Site {
  name: "Linden Court",
  story: "Every crew keeps the same three-day beat, with one hitch near the top.",
  plan: Plan {
    floor_count: 10,
    crews: [crew(0, 3), crew(7, 3), crew(11, 3), crew(17, 3), crew(25, 3), crew(29, 3)],
    setbacks: [:called_away(:plaster, 33, 5)],
  },
}

pub const samples = [harbor_point, mill_yard, linden_court]

// The samples have the first numbers, from 1, and any other number makes up a site of its own.
pub fn numbered(number: Int) -> Site {
  if 1 <= number <= samples.size { samples[number - 1] } else { made_up(number) }
}

fn made_up(number: Int) -> Site {
  var rng = random.new(number)
  floor_count = rng.between(12, 20)
  var crews = [crew(0, 4); 6], setbacks = List<Setback>()
  for index in 1..crews.size {
    crews[index] = crew(crews[index - 1].start + rng.between(8, 18), rng.between(3, 6))
    trade = Trade.all[index]
    if rng.chance(0.4) {
      setbacks.push(
        :called_away(trade, crews[index].start + rng.between(5, 40), rng.between(5, 15))
      )
    }

    if rng.chance(0.5) {
      setbacks.push(:short_of_parts(trade, rng.below(floor_count), rng.between(10, 25)))
    }
  }

  Site {
    name: "Plot {number}",
    story: "Its crews and its mishaps were drawn at random.",
    plan: Plan { floor_count, crews, setbacks, seed: number },
  }
}
