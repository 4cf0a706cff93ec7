// Follows peaks from one width to the next.

import ./grouping { Grouping, Peak }

part history_proofs

// What became of a peak at the first width after its last.
pub type Fate =
  // There was no such width.
  | survived
  // Its members joined the peak with this id.
  | merged_into(Size)
  // Its members are unsettled there. It missed a bar, ran out of steps or was left on a level
  // floor, or they were all too far from the peak that they reached.
  | unsettled

// The tested widths at which a peak was found and cleared the bars, which are the first, the last
// and all between.
pub data Life { first_width: F64, last_width: F64, fate: Fate }

// Gives each of the next level's peaks its id, and brings the lives up to that level.
pub fn follow(previous: [Peak], edit next: Grouping, edit lives: List<Life>) {
  proved require have_own_ids(previous, lives.size), are_heaviest_first(previous)
  proved require any point_count: Size { next.places_each_once(point_count) }
  proved require every peak in previous {
    peak.members.size > 0 and next.keeps_together(peak.members)
  }

  claim is_renumbering(next, old next)
  claim is_true_step(previous, next, old lives, lives)

  spec before = next
  spec old_lives = lives
  labels = next.labels()
  prove before.is_labeled_by(labels)
  prove every peak in previous {
    every member in peak.members { member < labels.size }
  } by {
    grouping.find_owner(before, labels.size, member)
  }

  successors = previous.map(peak => labels[peak.members[0]])
  prove every index, peak in previous { is_successor(successors[index], peak, before) }
  inherited = pass_on_ids(previous, successors, next.peaks.size, next.width, edit lives)
  spec passed = lives
  ids = fill_in_ids(inherited, next.width, edit lives)
  for index, edit peak in next.peaks { peak.id = ids[index] }
  proof step_is_true(previous, before, next, successors, inherited, ids, old_lives, passed, lives)
}

// Ends or extends the life of each previous peak, given the index of the next peak that has its
// members. Returns the id that each of the next peaks inherits, if any.
fn pass_on_ids(
  previous: [Peak],
  successors: [Size?],
  next_count: Size,
  width: F64,
  edit lives: List<Life>,
) -> List<Size?> {
  proved require have_own_ids(previous, lives.size), successors.size == previous.size
  proved require are_heaviest_first(previous)
  proved require every successor in successors {
    if successor is some(index) { index < next_count }
  }

  claim result.size == next_count
  claim are_passed_on(previous, successors, previous.size, result, width, old lives, lives)

  var inherited = List<Size?>.filled(next_count, none)

  // The heaviest peak comes first, so it's the one that lives on in a merge.
  for index, peak in previous {
    // The peaks before this one have their fates, and no other life has changed.
    invariant are_passed_on(previous, successors, index, inherited, width, old lives, lives)

    edit life = lives[peak.id]
    successor = successors[index] else {
      life.fate = :unsettled
      continue
    }

    if inherited[successor] is some(survivor) {
      life.fate = :merged_into(survivor)
    } else {
      inherited[successor] = peak.id
      life.last_width = width
    }
  }

  inherited
}

// Begins a life for each peak that inherited no id, and returns every peak's id.
fn fill_in_ids(inherited: [Size?], width: F64, edit lives: List<Life>) -> List<Size> {
  claim result.size == inherited.size and are_filled_in(inherited, result, width, old lives, lives)

  var ids = List<Size>()
  for id in inherited {
    ids.push(id else lives.size)
    if id is none {
      lives.push(Life { first_width: width, last_width: width, fate: :survived })
    }
  }

  ids
}

// The claims use these terms, which are never compiled.

// The lives say just what the levels show.
pub spec fn are_true_lives(lives: [Life], levels: [Grouping]) -> Bool {
  (every level in levels { have_own_ids(level.peaks, lives.size) })
    and (every id in 0..lives.size { has_true_range(lives[id], id, levels) })
    and every index, level in levels {
      every peak in level.peaks {
        if index + 1 < levels.size {
          is_true_outcome(peak, lives[peak.id], level.peaks, levels[index + 1])
        } else {
          lives[peak.id].fate == :survived
        }
      }
    }
}

// Each peak has a life, and no two have the same one.
pub spec fn have_own_ids(peaks: [Peak], life_count: Int) -> Bool {
  every index, peak in peaks {
    peak.id < life_count and every earlier in 0..index { peaks[earlier].id != peak.id }
  }
}

spec fn are_heaviest_first(peaks: [Peak]) -> Bool {
  every later, peak in peaks {
    every earlier in 0..later { peaks[earlier].weight >= peak.weight }
  }
}

// Both ends of the range are tested widths, and the peak is at just the levels that are in it.
spec fn has_true_range(life: Life, id: Int, levels: [Grouping]) -> Bool {
  life.first_width <= life.last_width
    and (any level in levels { level.width == life.first_width })
    and (any level in levels { level.width == life.last_width })
    and every level in levels {
      has_id(level.peaks, id) == (life.first_width <= level.width <= life.last_width)
    }
}

// At the next level, a peak either lives on with all its members, or they're where its fate says.
// It only merges into a peak that was beside it at its own level, and was at least as heavy.
spec fn is_true_outcome(peak: Peak, life: Life, peers: [Peak], next: Grouping) -> Bool {
  if has_id(next.peaks, peak.id) { return has_peak_with(next, peak.id, peak.members) }
  match life.fate {
    :survived => false
    :merged_into(id) => has_peak_with(next, id, peak.members) and is_outweighed(peak, id, peers)
    :unsettled => grouping.are_among(peak.members, next.unsettled)
  }
}

spec fn is_outweighed(peak: Peak, id: Int, peers: [Peak]) -> Bool {
  any peer in peers { peer.id == id and peer.weight >= peak.weight }
}

spec fn has_id(peaks: [Peak], id: Int) -> Bool {
  any peak in peaks { peak.id == id }
}

spec fn has_peak_with(level: Grouping, id: Int, members: [Size]) -> Bool {
  any peak in level.peaks { peak.id == id and grouping.are_among(members, peak.members) }
}
