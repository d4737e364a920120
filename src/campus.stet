// The hospital's buildings, the walks between them, and the time on its clocks.
import json { Json }
import time
import tzdata
import zone
import ./request { Label }

// A position in the campus's list of buildings.
pub type Building = distinct Int

pub type Walk = Duration where it >= 0m

// `walks[a][b]` is how long it takes to get from building a to building b.
pub type Campus {
  pub readonly clock: zone.Zone,
  names: List<Text>,
  walks: List<List<Walk>>,
  listed: ProofOnly<List<WalkEntry>>,  // the walks as the file gave them
}
  claim every i in 0..@names.size {
    every j in 0..i { @names[i] != @names[j] }
  }
  claim @walks.size == @names.size and every row in @walks { row.size == @names.size }
  claim every a, from in @names {
    every b, to in @names { is_listed_walk(@listed, from, to, @walks[a][b]) }
  }

// Whether the file has a walk between these buildings, and never gives it any other length.
spec fn is_listed_walk(listed: [WalkEntry], from: Str, to: Str, length: Duration) -> Bool {
  if from == to { return length == 0m }
  (any walk in listed { joins(walk, from, to) }) and every walk in listed {
    if joins(walk, from, to) { length == 1m * walk.minutes }
  }
}

spec fn joins(walk: WalkEntry, from: Str, to: Str) -> Bool {
  (walk.between[0] == from and walk.between[1] == to)
    or (walk.between[0] == to and walk.between[1] == from)
}

pub spec fn Campus.has(self, building: Building) -> Bool { 0 <= Int(building) < @names.size }

// Whether `time` is enough for this walk. It goes by the file's own entries and not by `walk`, so
// that a slip in building or reading the table can't also be in the claims.
pub spec fn Campus.can_walk(self, from: Building, to: Building, time: Duration) -> Bool {
  @has(from)
    and @has(to)
    and time >= 0m
    and (from == to or any walk in @listed {
      joins(walk, @names[Int(from)], @names[Int(to)]) and time >= 1m * walk.minutes
    })
}

pub spec fn Campus.is_named(self, building: Building, name: Str) -> Bool {
  @has(building) and @names[Int(building)] == name
}

// Returns none for a building that isn't on the map, and so has no known walks.
pub fn Campus.building(self, name: Str) -> Building? {
  Building(try @names.find_where(known => known == name))
}

pub fn Campus.name_of(self, building: Building) -> Str {
  claim @is_named(building, result)

  @names[Int(building)]
}

pub fn Campus.walk(self, from: Building, to: Building) -> Walk {
  claim every time: Duration { @can_walk(from, to, time) == (result <= time) }

  @walks[Int(from)][Int(to)]
}

pub fn Campus.date_at(self, moment: Moment) -> time.Date { @clock.to_local(moment).date }

// ## The campus file

data CampusFile is Json { time_zone: Label, buildings: List<Label>, walks: List<WalkEntry> = [] }
data WalkEntry is Json { between: [Label; 2], minutes: u32 }

pub type Problem =
  | no_such_zone(Text)
  | repeated_building(Text)
  | stray_walk(Text, Text)
  | not_one_walk(Text, Text)

pub Problem is Shown {
  fn text(self) -> LogLine {
    match self {
      :no_such_zone(name) => "{name} isn't a time zone, such as America/Chicago"
      :repeated_building(name) => "the building {name} is listed twice"
      :stray_walk(a, b) => "the walk between {a} and {b} doesn't join two of the listed buildings"
      :not_one_walk(a, b) => "there must be exactly one walk between {a} and {b}"
    }
  }
}

// Every pair of buildings needs a walk, since a guess could make someone late.
pub fn parse(source: [u8]) -> Campus {
  claim if succeeds {
    json.decode_strict<CampusFile>(source) returns written
      and result.listed == written.walks
      and result.names == written.buildings
      and tzdata.load(written.time_zone) is some(clock)
      and identical(result.clock, clock)
  }

  file = json.decode_strict<CampusFile>(source)
  clock = tzdata.load(file.time_zone) else fail Problem.no_such_zone(file.time_zone)

  var names = List<Text>()
  for name in file.buildings {
    if names.has(name) { fail Problem.repeated_building(name) }
    names.push(name)
  }

  for walk in file.walks {
    [a, b] = walk.between
    if a == b or not names.has(a) or not names.has(b) { fail Problem.stray_walk(a, b) }
  }

  walks = names.map(from => names.map(to => listed_walk(file.walks, from, to)))
  Campus { clock, names, walks, listed: proof_only(file.walks) }
}

fn listed_walk(walks: [WalkEntry], from: Str, to: Str) -> Walk {
  claim if succeeds { is_listed_walk(walks, from, to, result) }

  if from == to { return 0m }
  matches = walks.filter(walk => [from, to].all(name => walk.between.any(end => end == name)))
  [walk] = matches else fail Problem.not_one_walk(from, to)
  1m * walk.minutes
}
