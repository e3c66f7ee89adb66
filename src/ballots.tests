// The real ballots in Vale, for tests that compare a whole night with what was cast.
import ./district { Source, Votes }
import ./fixtures

pub table Phone | source: Source    | voters: Int {
  mill          | fixtures.mill     | 1000
  school        | fixtures.school   | 500
  millpond      | fixtures.millpond | 200
  north         | fixtures.north    | 1500
}

pub type Place = Phone where it is not :north

pub const places = [Phone.mill, :school, :millpond]

// One candidate's votes in a box that has just been counted.
pub type Batch = Int where 0 <= it <= 150

// What a place has counted, and how much of that it has told the desk. A night has a pile for each
// of `places`, in that order.
pub data Pile {
  cast: List<Votes> = [0, 0, 0],
  phoned: List<Votes> = [0, 0, 0],
  is_over: Bool = false,
}

pub fn Pile.count(edit self, batch: [Batch; 3], voters: Int) {
  if @is_over or @cast.sum() + batch.sum() > voters { return }
  for at, votes in batch { @cast[at] += votes }
}

// The votes that have been counted since the place's last call.
pub fn Pile.unphoned(self) -> List<Votes> {
  List.filled_by(3, at => Votes(@cast[at] - @phoned[at]))
}

pub fn cast_in(piles: [Pile]) -> List<Votes> {
  List.filled_by(3, at => Votes(piles.sum(pile => pile.cast[at])))
}
