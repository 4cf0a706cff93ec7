// Why the lives stay true as history.stet follows a sweep, one level at a time.

part of history

// Only the ids of the peaks differ.
pub spec fn is_renumbering(after: Grouping, before: Grouping) -> Bool {
  identical(after, Grouping { ..before, peaks: after.peaks })
    and after.peaks.size == before.peaks.size
    and every index, peak in after.peaks {
      identical(peak, Peak { ..before.peaks[index], id: peak.id })
    }
}

spec fn is_successor(successor: Size?, peak: Peak, next: Grouping) -> Bool {
  index = successor else return grouping.are_among(peak.members, next.unsettled)
  index < next.peaks.size and grouping.are_among(peak.members, next.peaks[index].members)
}

// What `pass_on_ids` has done for the first `count` of the previous peaks.
spec fn are_passed_on(
  previous: [Peak],
  successors: [Size?],
  count: Int,
  inherited: [Size?],
  width: F64,
  before: [Life],
  after: [Life],
) -> Bool {
  after.size == before.size
    and count <= previous.size == successors.size
    and (every index, heir in inherited {
      if heir is some(id) {
        any done in 0..count { previous[done].id == id and successors[done] == index }
      }
    })
    and (every done in 0..count {
      previous[done].id < before.size
        and is_passed_on(
          previous[done].id,
          successors[done],
          inherited,
          width,
          before[previous[done].id],
          after[previous[done].id],
        )
    })
    and (every done in 0..count {
      if successors[done] is some(index)
          and index < inherited.size
          and inherited[index] is some(id) {
        is_outweighed(previous[done], id, previous)
      }
    })
    and every id in 0..before.size {
      identical(after[id], before[id]) or any done in 0..count { previous[done].id == id }
    }
}

spec fn is_passed_on(
  id: Size,
  successor: Size?,
  inherited: [Size?],
  width: F64,
  before: Life,
  after: Life,
) -> Bool {
  index = successor else return identical(after, Life { ..before, fate: :unsettled })
  if index >= inherited.size { return false }
  survivor = inherited[index] else return false
  if survivor == id {
    identical(after, Life { ..before, last_width: width })
  } else {
    identical(after, Life { ..before, fate: :merged_into(survivor) })
  }
}

// What `fill_in_ids` has done for the ids so far.
spec fn are_filled_in(
  inherited: [Size?],
  ids: [Size],
  width: F64,
  before: [Life],
  after: [Life],
) -> Bool {
  ids.size <= inherited.size
    and before.size <= after.size
    and (every id in 0..before.size { identical(after[id], before[id]) })
    and (every id in before.size..after.size {
      is_new(after[id], width) and any given in ids { given == id }
    })
    and every index, id in ids {
      if inherited[index] is some(heir) {
        id == heir
      } else {
        before.size <= id < after.size and every earlier in 0..index {
          if inherited[earlier] is none { ids[earlier] < id }
        }
      }
    }
}

spec fn is_new(life: Life, width: F64) -> Bool {
  identical(life, Life { first_width: width, last_width: width, fate: :survived })
}

// How the lives change when a level is added.
pub spec fn is_true_step(previous: [Peak], next: Grouping, before: [Life], after: [Life]) -> Bool {
  before.size <= after.size
    and have_own_ids(next.peaks, after.size)
    and (every peak in previous {
      peak.id < after.size and is_true_outcome(peak, after[peak.id], previous, next)
    })
    and every id in 0..after.size {
      if id >= before.size {
        has_id(next.peaks, id) and is_new(after[id], next.width)
      } else if not has_id(previous, id) {
        not has_id(next.peaks, id) and identical(after[id], before[id])
      } else if has_id(next.peaks, id) {
        identical(after[id], Life { ..before[id], last_width: next.width })
      } else {
        identical(after[id], Life { ..before[id], fate: after[id].fate })
      }
    }
}

proof fn step_is_true(
  previous: [Peak],
  unnumbered: Grouping,
  next: Grouping,
  successors: [Size?],
  inherited: [Size?],
  ids: [Size],
  before: [Life],
  passed: [Life],
  after: [Life],
) {
  require have_own_ids(previous, before.size), is_renumbering(next, unnumbered)
  require successors.size == previous.size, inherited.size == ids.size == next.peaks.size
  require every index, peak in previous { is_successor(successors[index], peak, unnumbered) }
  require are_passed_on(previous, successors, previous.size, inherited, next.width, before, passed)
  require are_filled_in(inherited, ids, next.width, passed, after)
  require every index, peak in next.peaks { peak.id == ids[index] }

  claim is_true_step(previous, next, before, after)
}

pub spec fn last_peaks(levels: [Grouping]) -> [Peak] {
  if levels.size == 0 { [] } else { levels[levels.size - 1].peaks }
}

pub proof fn lives_stay_true(levels: [Grouping], next: Grouping, before: [Life], after: [Life]) {
  require are_true_lives(before, levels), is_true_step(last_peaks(levels), next, before, after)
  require next.width > 0.0, every level in levels { level.width < next.width }
  require every index, level in levels {
    every earlier in 0..index { levels[earlier].width < level.width }
  }

  claim are_true_lives(after, levels + [next])
}
