// Why one year for each stream is enough to find every hold.
part of holds

spec fn reaches(until: Year?, year: Year) -> Bool { until is some(last) and last >= year }

spec fn are_caps_of(forest: Forest, caps: [Cap]) -> Bool {
  (every cap in caps {
    forest.drainage.basins.has(cap.basin) and forest.caps.get(cap.basin.stream.name) == cap.percent
  })
    and every basin in forest.drainage.basins {
      if forest.caps.get(basin.stream.name) is some(percent) { caps.has(Cap { basin, percent }) }
    }
}

// Whether `found` is the last of the years `from..end` in which the basin is over its cap.
spec fn is_last_over(forest: Forest, basin: Basin, found: Year?, from: Int, end: Int) -> Bool {
  (if found is some(year) { is_over_cap(forest, basin, year) }) and every year: Year {
    if from <= year < end and is_over_cap(forest, basin, year) { reaches(found, year) }
  }
}

// Whether `until` is the latest year of those of the first `count` basins that have this stream.
spec fn is_latest(until: Year?, stream: Int, caps: [Cap], years: [Year?], count: Int) -> Bool {
  count <= caps.size
    and years.size == caps.size
    and (until is none or any at in 0..count {
      caps[at].basin.first <= stream < caps[at].basin.end and years[at] == until
    })
    and every at in 0..count {
      if caps[at].basin.first <= stream < caps[at].basin.end and years[at] is some(year) {
        reaches(until, year)
      }
    }
}

// After the last disturbance, a basin only regrows.
proof fn only_regrows(forest: Forest, basin: Basin, year: Year, later: Year) {
  require year <= later, every each in forest.footprints { each.mark.year <= year }
  claim forest.open_in_basin(basin, none, [], later) <= forest.open_in_basin(basin, none, [], year)

  Forest { drainage, tables, footprints, .. } = forest
  prove every index in 0..drainage.stream_of.size {
    survey.open_at(drainage, footprints, [], index, Outlook { tables, proposal: none, year: later })
      <= survey.open_at(drainage, footprints, [], index, Outlook { tables, proposal: none, year })
  }
}

proof fn finds_every_hold(
  forest: Forest,
  caps: [Cap],
  last_over: [Year?],
  stream: Int,
  until: Year?,
  from: Year,
  year: Year,
  last: Year,
) {
  require are_caps_of(forest, caps), is_latest(until, stream, caps, last_over, caps.size)
  require every at, cap in caps {
    is_last_over(forest, cap.basin, last_over[at], from, last + 1)
  }

  require from <= year <= last, every each in forest.footprints { each.mark.year <= last }
  claim reaches(until, year) == is_over_downstream(forest, stream, year)

  prove every basin in forest.drainage.basins {
    every later: Year {
      if later >= last and is_over_cap(forest, basin, later) { is_over_cap(forest, basin, last) }
    }
  } by {
    only_regrows(forest, basin, last, later)
  }
}

// Why a revision puts nothing on hold. `now` is `rest` with the new versions, in any order.

pub proof fn allowed_work_stands_clear(rest: Forest, works: [Footprint], now: Forest) {
  require rest.allows_in_turn(works), now.has_setting_of(rest)
  require is_permutation(now.footprints, rest.footprints + works)
  claim every work in works { stands_clear(now, work) }

  prove every basin in now.drainage.basins {
    every year: Year {
      if works.any(work => rest.bears_on(work, basin, year)) { not is_over_cap(now, basin, year) }
    }
  } by {
    now.opens_as(rest, works, basin, year)
    rest.keeps_cap_in_turn(works, basin, year)
  }
}

pub proof fn order_changes_no_hold(one: Forest, other: Forest) {
  require one.has_setting_of(other), is_permutation(one.footprints, other.footprints)
  claim every work: Footprint {
    hold_due(one, work.mark.year, work.cells.value)
      == hold_due(other, work.mark.year, work.cells.value)
  }

  prove every basin in one.drainage.basins {
    every year: Year {
      is_over_cap(one, basin, year) == is_over_cap(other, basin, year)
    }
  }
}
