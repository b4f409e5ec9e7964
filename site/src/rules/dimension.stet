// One dimension of the drawing, with the steel that forms it and the parts that were measured.
import ./span { Span }
import ./units { FineLength, Length, Mm, fine, is_nearest, nearest_length, quotient }

// An outer dimension is measured across plastic, as a length or a wall is. A hole is measured
// across the gap that steel leaves, as a bore, a slot or a pocket is.
pub table Kind | label: Str {
  outer        | "Outer"
  hole         | "Hole"
}

pub data Limits { lower: Length, upper: Length }
  where lower < upper, "must have a lower limit that's below the upper one"

// A size that's exactly on a limit passes.
pub fn Limits.accepts(self, size: Mm) -> Bool { @lower <= size <= @upper }

// How far a size is over the upper limit, or under the lower one if it's negative.
pub fn Limits.miss(self, size: Mm) -> Mm {
  claim (result == 0) == (@lower <= size <= @upper)
  claim @lower <= size - result <= @upper
  claim if size > @upper { result == size - @upper }
  claim if size < @lower { result == size - @lower }

  if size > @upper { return size - @upper }
  if size < @lower { return size - @lower }
  0
}

// A shot that's outside the limits goes away from them to a whole micron, and any other to the
// nearest, with exactly half going up.
pub fn Limits.rounded(self, shot: FineLength) -> Length {
  spec added = 1000 * result.units - shot.units
  claim if shot.units > 1000 * @upper.units {
    0 <= added < 1000
  } else if shot.units < 1000 * @lower.units {
    -1000 < added <= 0
  } else {
    -500 < added <= 500
  }

  if shot > fine(@upper) { return Mm.units(shot.units.ceil_div(1000)) }
  if shot < fine(@lower) { return Mm.units(shot.units.floor_div(1000)) }
  nearest_length(shot) else panic("a shot within its limits is near a length")
}

// It's the lower of the two, if the middle falls between microns.
pub fn Limits.middle(self) -> Mm {
  claim 0 <= (@upper.units - result.units) - (result.units - @lower.units) <= 1

  Mm.units((@lower.units + @upper.units) / 2)
}

pub fn Limits.span(self) -> Span { Span { lower: @lower, upper: @upper } }

pub fn Limits.width(self) -> Mm { @upper - @lower }

pub fn Limits.takes_in(self, other: Limits) -> Bool {
  @lower <= other.lower and other.upper <= @upper
}

// What the customer said about one dimension in one cavity.
pub type Answer = refused | granted(Limits)

// One measured part. Cavities and shots are numbered from 1, as they are in the shop.
pub data Sample {
  cavity: Int,
  shot: Int,
  // Every rule goes by this, which is rounded for the drawing's limits as they now stand.
  size: Length,
  // What was entered, if that's finer than a micron. It's kept since the limits may change.
  unrounded: FineLength? = none,
}

pub fn Sample.new(cavity: Int, shot: Int, entered: FineLength, limits: Limits) -> Sample {
  claim result.cavity == cavity and result.shot == shot and result.entered() == entered
  claim result.size == limits.rounded(entered)

  size = limits.rounded(entered)
  Sample { cavity, shot, size, unrounded: if fine(size) == entered { none } else { entered } }
}

pub fn Sample.is_at(self, cavity: Int, shot: Int) -> Bool { @cavity == cavity and @shot == shot }

pub fn Sample.entered(self) -> FineLength { @unrounded else fine(@size) }

// The percentage of a cut that reaches another dimension. A cut across a diameter reaches each wall
// by 50, and a cut in the wall reaches the diameter by 200. A link has no sign, because only the
// dimension's kind decides which way it moves.
pub type Share = Int where 1 <= it <= 200, "must be from 1 to 200"

// Says that a dimension moves when the steel of the dimension `source` is cut or welded.
pub data Link { source: Int, share: Share }

pub data Dimension {
  key id: Int,
  name: Text,
  kind: Kind,
  limits: Limits,
  // What the toolroom calls its steel. A wall between two faces has none, and moves by its links.
  steel_name: Text? = none,
  // The customer won't grant a concession on a critical dimension.
  is_critical: Bool = false,
  links: List<Link> = [],
  // The measured size of the steel in each cavity.
  steel_sizes: Map<Int, Length> = Map(),
  samples: List<Sample> = [],
  // By the cavity. They're kept here and not in the plan, so no advice can change them.
  answers: Map<Int, Answer> = Map(),
}

pub fn Dimension.is_rounded_to_its_limits(self) -> Bool {
  @samples.all(it => it.unrounded is not some(entered) or it.size == @limits.rounded(entered))
}

pub fn Dimension.can_have(self, answer: Answer) -> Bool {
  not @is_critical and (answer is not :granted(limits) or limits.takes_in(@limits))
}

pub fn Dimension.grant_in(self, cavity: Int) -> Limits? {
  :granted(limits) = try @answers.get(cavity) else return none
  limits
}

// Each different answer, with the cavities that have it, from the lowest cavity.
pub fn Dimension.answer_groups(self) -> List<(Answer, List<Int>)> {
  var groups = List<(Answer, List<Int>)>()
  for (cavity, answer) in @answers.map((cavity, answer) => (cavity, answer)).sorted_by(it => it.0) {
    if groups.find_where(it => it.0 == answer) is some(at) {
      groups[at].1.push(cavity)
    } else {
      groups.push((answer, [cavity]))
    }
  }

  groups
}

pub fn Dimension.has_own_steel(self) -> Bool { @steel_name is not none }

pub fn Dimension.follows(self, source: Int) -> Bool { @links.any(link => link.source == source) }

pub fn Dimension.moves_with(self, source: Int) -> Bool { @id == source or @follows(source) }

pub fn Dimension.samples_in(self, cavity: Int) -> List<Sample> {
  @samples.filter(sample => sample.cavity == cavity)
}

pub fn Dimension.is_measured_in(self, cavity: Int) -> Bool {
  @samples.any(sample => sample.cavity == cavity)
}

pub fn Dimension.measured_cavities(self) -> List<Int> { distinct_cavities(@samples) }

pub fn Dimension.average_in(self, cavity: Int) -> Mm? {
  spec shots = @samples.filter(it => it.cavity == cavity)
  claim (result is none) == shots.is_empty()
  claim if result is some(average) {
    is_nearest(average.units, shots.sum(it => it.size.units), shots.size)
      and average.units == quotient(shots.sum(it => it.size.units), shots.size)
  }

  units.mean(@samples_in(cavity).map(sample => Mm(sample.size)))
}

// Each sample is judged by itself, and no average comes into it.
pub fn Dimension.failing_samples(self) -> List<Sample> {
  claim result == @samples.filter(it => it.size < @limits.lower or it.size > @limits.upper)

  @samples.filter(sample => not @limits.accepts(sample.size))
}

// The cavities that these samples came from, in order.
pub fn distinct_cavities(samples: [Sample]) -> List<Int> {
  claim every cavity: Int { result.has(cavity) == samples.any(it => it.cavity == cavity) }

  var cavities = List<Int>()
  for sample in samples {
    if not cavities.has(sample.cavity) { cavities.push(sample.cavity) }
  }

  cavities.sorted()
}
