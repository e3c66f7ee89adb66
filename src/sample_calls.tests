// Keys for calls on the sample district that several rules' tests begin with. 10 is Harbour, and 11
// to 14 are its places. `key_for` in fixtures.tests says which characters stand for other keys.
import ./clerks { Clerk, after }
import ./fixtures { sample, typed }

pub const custom_house = "11\rt700 350 110 60 y"

// The keys that name some of Harbour's places, when none is ticked.
pub const naming_11_14 = "p vvv \r"
pub const naming_11_12_14 = "p v vv \r"
pub const naming_13 = "pvv \r"

// Harbour's total names 11 and 14, and 12 is added on top.
pub const opening = "10\rt1400 800 270 140 {naming_11_14}y12\rt400 200 70 30 y"

// 11 has 90 for the first candidate, and we type 900. The correction waits for its `w` or `m`.
pub const mistyped = "11\rt900 50 20 10 y"
pub const mended = "11\rc90 50 20 10 y"

// Every place from this area on has given its expected figures as a final total.
pub fn finished(first_area: Size = 0, but_for: Str = "") -> Clerk {
  places = sample().areas[first_area..].flat_map(area => area.places)
  after(
    places
      .filter(place => place.code != but_for)
      .map(place => "{place.code}\rt{typed(place.expected)}fy")
      .join("")
  )
}

pub const first_boxes = "11\rt300 150 50 30 y"

// What a caller says of one candidate: how many votes they've gained, or "same as before".
pub type Row = gains(u8) | same

// The keys for a running total.
pub fn keyed(rows: [Row], so_far: [u8]) -> Text {
  List
    .filled_by(rows.size, at => match rows[at] {
      :gains(votes) => "{Int(so_far[at]) + votes} "
      :same => "="
    })
    .join("")
}

// 11's first total, which is released if it's held.
pub fn opening_total(votes: [u8]) -> Text { "11\rt{typed(votes)}y\try!" }
