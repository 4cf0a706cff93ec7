// Why a sweep keeps its rules whatever the bars are.

part of meanshift

// What `history.follow` needs of the last level and the next.
proof fn level_can_follow(levels: [Grouping], next: Grouping, found: [Grouping], bars: Bars) {
  require are_findings(found), levels.size < found.size
  require are_sifted_from(levels, found[..levels.size], bars),
    next.is_sifted_from(found[levels.size], bars)

  claim next.places_all_once()
  claim if levels.last() is some(last) {
    last.is_ranked() and every peak in last.peaks { next.keeps_together(peak.members) }
  }

  prove every point_count: Size {
    if found[levels.size].places_each_once(point_count) { next.places_each_once(point_count) }
  } by {
    grouping.sifting_keeps_places(next, found[levels.size], bars, point_count)
  }

  if levels.last() is some(last) {
    grouping.sifting_keeps_ranks(last, found[levels.size - 1], bars)
    prove every peak in last.peaks { next.keeps_together(peak.members) } by {
      grouping.sifting_keeps_together(next, found[levels.size], bars, peak.members)
    }
  }
}

proof fn sifted_levels_keep_rules(levels: [Grouping], found: List<Grouping>, bars: Bars) {
  require are_findings(found), are_sifted_from(levels, found, bars)

  claim never_split(levels) and can_be_restored(levels)

  prove every index, later in levels {
    every earlier in 0..index {
      every peak in levels[earlier].peaks { later.keeps_together(peak.members) }
    }
  } by {
    grouping.sifting_keeps_together(later, found[index], bars, peak.members)
  }
}
