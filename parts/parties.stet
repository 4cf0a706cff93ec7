// Keeps track of which points climb as one in a sweep, and from where.

import ./grouping { Grouping, Point }

// Where each party starts and what it weighs, and the index of each point's party.
pub data Parties { starts: List<Point>, party_of: List<Size> }

// Before the first width, each point climbs alone.
pub fn alone(points: [Point]) -> Parties {
  Parties { starts: points, party_of: List<Size>.filled_by(points.size, index => index) }
}

// Makes a party of each of the level's peaks. A party that's unsettled there stays as it was.
pub fn Parties.after(self, level: Grouping) -> Parties {
  var starts = level.peaks.map(peak => Point { position: peak.position, weight: peak.weight })
  var party_of = List<Size>(), renumbered = List<Size?>.filled(@starts.size, none)
  for point, label in level.labels() {
    party = @party_of[point]
    if (label else renumbered[party]) is some(next_party) {
      party_of.push(next_party)
    } else {
      renumbered[party] = starts.size
      party_of.push(starts.size)
      starts.push(@starts[party])
    }
  }

  Parties { starts, party_of }
}
