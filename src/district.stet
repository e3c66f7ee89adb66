// The district as it's known before the polls close: who is standing, and where votes are counted.
import json { Json }
import unicode

pub const max_votes = 999_999_999
pub const sample_json: [u8] = embed "sample_district.json"

pub type Votes = Int where 0 <= it <= max_votes
pub type Name = Text where not it.is_blank(), "can't be blank"

pub data Place {
  code: Name,
  name: Name,
  electorate: Votes,
  // Figures in ballot order, such as the last election's. Only their proportions matter.
  expected: List<Votes> = [],
}

pub data Area { code: Name, name: Name, places: List<Place> }

// The candidates are in ballot order.
pub data District { name: Name, candidates: List<Name>, areas: List<Area> }
  where candidates.size >= 2, "needs at least two candidates"

District is Json

// Where a call comes from, by position. With no place, it's the office that adds up a whole area.
pub data Source { area: Size, place: Size? = none }

// A line of the desk's phone directory.
pub data Caller { source: Source, code: Text, name: Text, electorate: Int }

pub data Invalid { reason: Text }

pub fn parse(contents: [u8]) -> District {
  district = json.decode_strict<District>(contents) catch e { fail Invalid { reason: "{e}" } }
  if district.flaw() is some(reason) { fail Invalid { reason } }
  district
}

fn District.flaw(self) -> Text? {
  if Set.of(@candidates).size < @candidates.size { return "two candidates have the same name" }
  if @areas.is_empty() { return "there are no areas" }
  for area in @areas {
    if area.places.is_empty() { return "{area.name} has no places" }
    for place in area.places {
      if not place.expected.is_empty() and place.expected.size != @candidates.size {
        return "{place.name} needs one expected figure for each candidate"
      }
    }
  }

  var codes = Set<Text>()
  for caller in @callers() {
    if caller.electorate > max_votes { return "{caller.name} has a billion voters or more" }
    key = search_key(caller.code)
    if codes.has(key) { return "the code {caller.code} is used twice" }
    codes.add(key)
  }

  none
}

pub fn District.has(self, source: Source) -> Bool {
  area = @areas.get(source.area) else return false
  if source.place is some(at) { at < area.places.size } else { true }
}

// Whether each position stands for the same candidate, or the same code, in both.
pub spec fn District.is_laid_out_like(self, other: District) -> Bool {
  @candidates == other.candidates and @areas.size == other.areas.size and every at, area in @areas {
    places = other.areas[at].places
    area.code == other.areas[at].code
      and area.places.size == places.size
      and every row, place in area.places { place.code == places[row].code }
  }
}

pub fn District.caller(self, source: Source) -> Caller {
  area = @areas[source.area]
  if source.place is some(at) {
    place = area.places[at]
    return Caller { source, code: place.code, name: place.name, electorate: place.electorate }
  }

  electorate = area.places.sum(place => place.electorate)
  Caller { source, code: area.code, name: "{area.name} area", electorate }
}

// Lists each area, followed by its places.
pub fn District.callers(self) -> List<Caller> {
  var callers = List<Caller>()
  for at, area in @areas {
    callers.push(@caller(Source { area: at }))
    for place in 0..area.places.size { callers.push(@caller(Source { area: at, place })) }
  }

  callers
}

// Finds callers by the start of a code or any part of a name. An exact code comes first.
pub fn District.search(self, typed: Str) -> List<Caller> {
  wanted = search_key(typed)
  @callers()
    .filter(caller => {
      search_key(caller.code).starts_with(wanted) or search_key(caller.name).contains(wanted)
    })
    .sorted_by(caller => search_key(caller.code) != wanted)
}

fn search_key(text: Str) -> Text { unicode.lower(unicode.trim(text)) }
