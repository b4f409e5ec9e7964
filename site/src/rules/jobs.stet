// Turns a plan into the toolroom's list of jobs.
import fields
import ./dimension { Dimension }
import ./forecast { Forecast, finished_steel }
import ./plan { Plan, Work, work_for }
import ./units { Mm }

// One depth of work on the steel of the dimension `id`, in all the cavities that get it.
pub data Job { id: Int, removal: Mm, cavities: List<Int> }

pub fn Job.work(self) -> Work { work_for(@removal) else panic("a job has a depth") }

spec fn has_no_repeats(jobs: [Job]) -> Bool {
  every later in 0..jobs.size {
    every earlier in 0..later {
      jobs[earlier].id != jobs[later].id or jobs[earlier].removal != jobs[later].removal
    }
  }
}

fn jobs_for(id: Int, cavities: [Int], plan: Plan) -> List<Job> {
  claim every job in result {
    job.id == id
      and job.removal != 0
      and every it in job.cavities { plan.removal(id, it) == job.removal }
  }

  claim every it in cavities {
    plan.removal(id, it) == 0 or any job in result { job.cavities.has(it) }
  }

  claim has_no_repeats(result)

  var depths = List<Mm>()
  for at, cavity in cavities {
    invariant not depths.has(0)
    invariant every later in 0..depths.size {
      every earlier in 0..later { depths[earlier] != depths[later] }
    }

    invariant every it in cavities[..at] {
      plan.removal(id, it) == 0 or depths.has(plan.removal(id, it))
    }

    depth = plan.removal(id, cavity)
    if depth != 0 and not depths.has(depth) { depths.push(depth) }
  }

  depths.map(removal => {
    Job { id, removal, cavities: cavities.filter(it => plan.removal(id, it) == removal) }
  })
}

// Welds come first, since their heat can move steel that has already been cut to size.
pub fn jobs_in(plan: Plan, dimensions: [Dimension], cavities: [Int]) -> List<Job> {
  // The toolroom is told nothing but what was planned, and none of that is left out.
  claim every job in result {
    job.removal != 0 and every it in job.cavities { plan.removal(job.id, it) == job.removal }
  }

  claim every dimension in dimensions {
    every it in cavities {
      plan.removal(dimension.id, it) == 0
        or any job in result { job.id == dimension.id and job.cavities.has(it) }
    }
  }

  // No job is given twice, which would have the toolroom cut twice as deep.
  spec has_distinct_ids = every later in 0..dimensions.size {
    every earlier in 0..later { dimensions[earlier].id != dimensions[later].id }
  }

  claim if has_distinct_ids { has_no_repeats(result) }

  var found = List<Job>()
  for at, dimension in dimensions {
    invariant every job in found {
      any it in dimensions[..at] { it.id == job.id }
    }

    invariant if has_distinct_ids { has_no_repeats(found) }

    found.append(jobs_for(dimension.id, cavities, plan))
  }

  found.sort_by(job => work_for(job.removal) == some(:cut))
  found
}

// One cavity's line under a job.
pub data CavitySizes {
  cavity: Int,
  steel_now: Mm?,
  finish_to: Mm?,
  part_now: Mm?,
  part_expected: Mm?,
}

pub CavitySizes is fields.Fields

pub fn Job.sizes(self, dimension: Dimension, forecast: Forecast) -> List<CavitySizes> {
  claim result.size == @cavities.size
  claim every at, line in result {
    line.cavity == @cavities[at]
      and line.steel_now?.units == dimension.steel_sizes.get(line.cavity)?.units
      and line.finish_to == finished_steel(forecast.plan, dimension, line.cavity)
  }

  claim every line in result {
    line.part_now == dimension.average_in(line.cavity)
      and line.part_expected == line.part_now.map(it => forecast.moved(dimension, line.cavity, it))
  }

  @cavities.map(cavity => sizes_in(cavity, dimension, forecast))
}

fn sizes_in(cavity: Int, dimension: Dimension, forecast: Forecast) -> CavitySizes {
  average = dimension.average_in(cavity)
  CavitySizes {
    cavity,
    steel_now: dimension.steel_sizes.get(cavity).map(size => Mm(size)),
    finish_to: finished_steel(forecast.plan, dimension, cavity),
    part_now: average,
    part_expected: average.map(size => forecast.moved(dimension, cavity, size)),
  }
}
