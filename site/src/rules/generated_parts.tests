// Parts for the rules' tests with generated inputs.
import ./dimension { Dimension, Kind, Link, Share }
import ./fixtures { grant, measured }
import ./units { Length, Mm }

// Generated parts have a height, a bore and a wall that's linked to both, all close to their
// limits.
pub type Error = Int where -90 <= it <= 90
pub data Shots { first: Error, spread: Int where 0 <= it <= 30 }
pub data Cavity { height: Shots, bore: Shots, wall: Shots }

fn generated(id: Int, kind: Kind, cavities: List<Shots>) -> Dimension {
  measured(id, kind, 19.95, 20.05, cavities.map(it => {
    [Length(Mm.units(20_000 + it.first)), Length(Mm.units(20_000 + it.first + it.spread))]
  }))
}

pub fn part(cavities: [Cavity], share: Share) -> List<Dimension> {
  links = [Link { source: 1, share }, Link { source: 2, share: 50 }]
  [
    generated(1, :outer, cavities.map(it => it.height)),
    generated(2, :hole, cavities.map(it => it.bore)),
    Dimension { ..generated(3, :outer, cavities.map(it => it.wall)), links, steel_name: none },
  ]
}

pub type OneOfThree = Int where 1 <= it <= 3

// What the customer said about one cavity. A grant reaches this far past each limit.
pub type Margin = Int where 0 <= it <= 60
pub type Reply = silent | refused | granted(under: Margin, over: Margin)

// The replies go to the three dimensions' cavities in turn.
pub fn with_replies(take dimensions: List<Dimension>, replies: [Reply]) -> List<Dimension> {
  for at, reply in replies {
    dimensions[at % 3].answers[at / 3 + 1] = match reply {
      :silent => continue
      :refused => :refused
      :granted(under, over) =>
        grant(Length(Mm.units(19_950 - under)), Length(Mm.units(20_050 + over)))
    }
  }

  dimensions
}
