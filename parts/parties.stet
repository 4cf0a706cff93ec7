// Keeps track of which points have to stay together in a sweep.
//
// A group is a peak's members at one width. A party is the points that have shared a peak at any
// width so far, and it lasts even while they're unsettled. So a group is made of whole parties, and
// becomes one party from then on.
//
// climbing.stet keeps the parties that climb as one. strays.stet keeps its own, of the points that
// shared a peak after the far ones were left out, and those can be smaller.

import ./grouping { Grouping }

pub type Parties {
  // The index of each point's party.
  pub readonly party_of: List<Size>,
  pub readonly count: Size,
}
  claim every party in @party_of { party < @count }

// Before the first width, each point is alone, and its party has its own index.
pub fn Parties.alone(point_count: Size) -> Parties {
  claim result.count == point_count and result.party_of.size == point_count
  claim every point, party in result.party_of { party == point }

  Parties { party_of: List<Size>.filled_by(point_count, point => point), count: point_count }
}

// Makes a party of each of the level's peaks, with the same index. The parties that are unsettled
// there keep their points, and come next, in the order of `unsettled_in`.
pub fn Parties.after(self, level: Grouping) -> Parties {
  proved require level.places_each_once(@party_of.size), level.keeps_parties(@party_of)

  claim result.party_of.size == @party_of.size
  claim result.count == level.peaks.size + @unsettled_in(level).size
  claim every peak in level.peaks { result.unite(peak.members) }

  // Parties only ever join, and only by sharing a peak.
  claim every a in 0..@party_of.size {
    every b in 0..@party_of.size {
      (result.party_of[a] == result.party_of[b])
        == (@party_of[a] == @party_of[b] or share_a_peak(a, b, level))
    }
  }

  unsettled = @unsettled_in(level)
  var rank_of = List<Size>.filled(@count, 0)
  for rank, party in unsettled {
    invariant rank_of.size == @count and every done in unsettled[..rank] {
      rank_of[done] < rank and unsettled[rank_of[done]] == done
    }

    rank_of[party] = rank
  }

  labels = level.labels()
  proof labels_follow_parties(level, labels, @party_of)
  party_of = List<Size>.filled_by(labels.size, point => {
    labels[point] else (level.peaks.size + rank_of[@party_of[point]])
  })

  Parties { party_of, count: level.peaks.size + unsettled.size }
}

// Returns the parties whose points are unsettled at the level, once each.
pub fn Parties.unsettled_in(self, level: Grouping) -> List<Size> {
  proved require level.places_each_once(@party_of.size)

  claim every party in result { party < @count }
  claim every point in level.unsettled { point < @party_of.size and result.has(@party_of[point]) }

  prove every point in level.unsettled { point < @party_of.size } by {
    grouping.find_owner(level, @party_of.size, point)
  }

  var unsettled = List<Size>(), is_listed = List.filled(@count, false)
  for point in level.unsettled {
    invariant every party, listed in is_listed {
      if listed { unsettled.has(party) }
    }

    party = @party_of[point]
    if not is_listed[party] { unsettled.push(party) }
    is_listed[party] = true
  }

  unsettled
}

// The claims use these terms and lemmas, which are never compiled.

pub spec fn share_a_peak(a: Size, b: Size, level: Grouping) -> Bool {
  any peak in level.peaks { peak.members.has(a) and peak.members.has(b) }
}

// These points are all in one party.
pub spec fn Parties.unite(self, members: [Size]) -> Bool {
  every member in members {
    member < @party_of.size
      and members[0] < @party_of.size
      and @party_of[member] == @party_of[members[0]]
  }
}

pub proof fn party_stays_together(parties: Parties, members: [Size], level: Grouping) {
  require parties.unite(members)
  require level.places_each_once(parties.party_of.size), level.keeps_parties(parties.party_of)

  claim level.keeps_together(members)

  prove every member in members { level.lists(member) } by {
    grouping.find_owner(level, parties.party_of.size, member)
  }
}

pub proof fn labels_follow_parties(level: Grouping, labels: [Size?], party_of: [Size]) {
  require labels.size == party_of.size, level.is_labeled_by(labels), level.keeps_parties(party_of)

  claim every a in 0..labels.size {
    every b in 0..labels.size {
      if party_of[a] == party_of[b] { labels[a] == labels[b] }
    }
  }

  prove every a in 0..labels.size {
    every b in 0..labels.size {
      if party_of[a] == party_of[b] and labels[a] is some(index) { labels[b] == index }
    }
  } by {
    if party_of[a] == party_of[b] and labels[a] is some(index) {
      prove index < level.peaks.size and level.peaks[index].members.has(a)
    }
  }
}
