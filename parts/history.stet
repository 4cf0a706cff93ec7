// Follows peaks from one width to the next.

import ./grouping { Grouping, Peak }

// What became of a peak at the first width after its last.
pub type Fate =
  // There was no such width.
  | survived
  // Its members joined the peak with this id.
  | merged_into(Size)
  // It ran out of steps or was left on a level floor, so its members are unsettled there.
  | unsettled

// The tested widths at which a peak was found, which are the first, the last and all between.
pub data Life { first_width: F64, last_width: F64, fate: Fate }

// Gives each of the next level's peaks its id, and brings the lives up to that level. Points that
// share a previous peak have to be together in the next level too.
pub fn follow(previous: [Peak], edit next: Grouping, edit lives: List<Life>) {
  labels = next.labels()
  var inherited = List<Size?>.filled(next.peaks.size, none)

  // The heaviest peak comes first, so it's the one that lives on in a merge.
  for peak in previous {
    edit life = lives[peak.id]
    successor = labels[peak.members[0]] else {
      life.fate = :unsettled
      continue
    }

    if inherited[successor] is some(survivor) {
      life.fate = :merged_into(survivor)
    } else {
      inherited[successor] = peak.id
      life.last_width = next.width
    }
  }

  for index, edit peak in next.peaks {
    peak.id = inherited[index] else {
      lives.push(Life { first_width: next.width, last_width: next.width, fate: :survived })
      lives.size - 1
    }
  }
}
