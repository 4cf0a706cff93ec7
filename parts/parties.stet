// Keeps track of which points climb as one in a sweep, and from where.

import ./grouping { Grouping, Point }

// Where each party starts and what it weighs, and the index of each point's party.
pub data Parties { starts: List<Point>, party_of: List<Size> }

// Before the first width, each point climbs alone.
pub fn alone(points: [Point]) -> Parties {
  Parties { starts: points, party_of: List<Size>.filled_by(points.size, index => index) }
}

// Makes a party of each of the level's peaks. A party that's unsettled there stays as it was.
pub fn Parties.after(self, level: Grouping) -> Parties {
  proved require @are_in_range()
  proved require level.places_each_once(@party_of.size), level.keeps_parties(@party_of)

  claim result.are_in_range()
  claim every start in result.starts {
    (any peak in level.peaks { start.position.size == peak.position.size })
      or any earlier in @starts { start.position.size == earlier.position.size }
  }

  // Parties only ever join.
  claim result.party_of.size == @party_of.size
  claim every a in 0..@party_of.size {
    every b in 0..@party_of.size {
      if @party_of[a] == @party_of[b] { result.party_of[a] == result.party_of[b] }
    }
  }

  claim every peak in level.peaks { result.unite(peak.members) }

  labels = level.labels()
  var starts = level.peaks.map(peak => Point { position: peak.position, weight: peak.weight })
  var party_of = List<Size>(), renumbered = List<Size?>.filled(@starts.size, none)
  for point, label in labels {
    invariant party_of.size == point
    invariant every done in 0..point {
      party_of[done] == (labels[done] else renumbered[@party_of[done]])
    }

    party = @party_of[point]
    if (label else renumbered[party]) is some(next_party) {
      party_of.push(next_party)
    } else {
      renumbered[party] = starts.size
      party_of.push(starts.size)
      starts.push(@starts[party])
    }
  }

  Parties { starts, party_of }
}

pub spec fn Parties.are_in_range(self) -> Bool {
  every party in @party_of { party < @starts.size }
}

// These points are all in one party.
pub spec fn Parties.unite(self, members: [Size]) -> Bool {
  every member in members {
    member < @party_of.size
      and members[0] < @party_of.size
      and @party_of[member] == @party_of[members[0]]
  }
}

pub proof fn party_stays_together(parties: Parties, members: [Size], level: Grouping) {
  require parties.unite(members)
  require level.places_each_once(parties.party_of.size), level.keeps_parties(parties.party_of)

  claim level.keeps_together(members)

  prove every member in members { level.lists(member) } by {
    grouping.find_owner(level, parties.party_of.size, member)
  }
}
