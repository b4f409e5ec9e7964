// Turns a plan into the toolroom's list of jobs.
import fields
import ./dimension { Dimension }
import ./forecast { Forecast, finished_steel }
import ./plan { Plan }
import ./units { Mm }

// One depth of work on the steel of the dimension `id`, in all the cavities that get it.
pub data Job { id: Int, removal: Mm, cavities: List<Int> }

fn jobs_for(id: Int, cavities: [Int], plan: Plan) -> List<Job> {
  claim every job in result {
    job.id == id
      and job.removal != 0
      and every it in job.cavities { plan.removal(id, it) == job.removal }
  }

  claim every it in cavities {
    plan.removal(id, it) == 0 or any job in result { job.cavities.has(it) }
  }

  var depths = List<Mm>()
  for at, cavity in cavities {
    invariant not depths.has(0)
    invariant every it in cavities[..at] {
      plan.removal(id, it) == 0 or depths.has(plan.removal(id, it))
    }

    depth = plan.removal(id, cavity)
    if depth != 0 and not depths.has(depth) { depths.push(depth) }
  }

  depths.map(removal => {
    Job { id, removal, cavities: cavities.filter(it => plan.removal(id, it) == removal) }
  })
}

// Welds come first, since their heat can move steel that has already been cut to size.
pub fn jobs_in(plan: Plan, dimensions: [Dimension], cavities: [Int]) -> List<Job> {
  // The toolroom is told nothing but what was planned, and none of that is left out.
  claim every job in result {
    job.removal != 0 and every it in job.cavities { plan.removal(job.id, it) == job.removal }
  }

  claim every dimension in dimensions {
    every it in cavities {
      plan.removal(dimension.id, it) == 0
        or any job in result { job.id == dimension.id and job.cavities.has(it) }
    }
  }

  var found = dimensions.flat_map(dimension => jobs_for(dimension.id, cavities, plan))
  found.sort_by(job => job.removal > 0)
  found
}

// One cavity's line under a job.
pub data CavitySizes {
  cavity: Int,
  steel_now: Mm?,
  finish_to: Mm?,
  part_now: Mm?,
  part_expected: Mm?,
}

pub CavitySizes is fields.Fields

pub fn Job.sizes(self, dimension: Dimension, forecast: Forecast) -> List<CavitySizes> {
  claim result.size == @cavities.size
  claim every at, line in result {
    line.cavity == @cavities[at]
      and line.steel_now?.units == dimension.steel_sizes.get(line.cavity)?.units
      and line.finish_to == finished_steel(forecast.plan, dimension, line.cavity)
  }

  claim every line in result {
    line.part_now == dimension.average_in(line.cavity)
      and line.part_expected == line.part_now.map(it => it + forecast.shift(dimension, line.cavity))
  }

  @cavities.map(cavity => sizes_in(cavity, dimension, forecast))
}

fn sizes_in(cavity: Int, dimension: Dimension, forecast: Forecast) -> CavitySizes {
  average = dimension.average_in(cavity)
  CavitySizes {
    cavity,
    steel_now: dimension.steel_sizes.get(cavity).map(size => Mm(size)),
    finish_to: finished_steel(forecast.plan, dimension, cavity),
    part_now: average,
    part_expected: average.map(size => size + forecast.shift(dimension, cavity)),
  }
}
