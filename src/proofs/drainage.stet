// Why the order that drainage.stet gives the streams makes each basin one run of them.
part of drainage

spec fn are_tributaries(tributaries: Map<StreamName, List<Stream>>, streams: [Stream]) -> Bool {
  every name, siblings in tributaries {
    every stream in siblings { streams.has(stream) and stream.flows_into == name }
  }
}

// Whether `next` may come at position `at`: what it flows into is earlier, and everything between
// them is upstream of that too.
spec fn can_follow(ordered: [Placed], at: Int, next: Placed) -> Bool {
  sea <= next.below < at <= ordered.size
    and (if next.below == sea {
      next.stream.flows_into is none
    } else {
      next.stream.flows_into == ordered[next.below].stream.name
    })
    and every between in next.below + 1..at { ordered[between].below >= next.below }
}

spec fn is_outlets_first(ordered: [Placed]) -> Bool {
  every at, placed in ordered { can_follow(ordered, at, placed) }
}

// Whether each stream's run has only what's upstream of it, and has the runs of those of its
// tributaries that are at `from` or later.
spec fn are_ends(ordered: [Placed], ends: [Size], from: Int) -> Bool {
  ends.size == ordered.size
    and (every at, end in ends {
      at < end <= ordered.size and every within in at + 1..end { ordered[within].below >= at }
    })
    and every at, placed in ordered {
      if at >= from and 0 <= placed.below < ends.size { ends[at] <= ends[placed.below] }
    }
}

spec fn is_built_from(ordered: [Placed], basins: [Basin]) -> Bool {
  is_outlets_first(ordered)
    and are_ends(ordered, basins.map(basin => basin.end), 0)
    and basins.all_distinct(basin => basin.stream.name)
    and every at, basin in basins { basin.stream == ordered[at].stream and basin.first == at }
}

proof fn span_follows_the_flow(ordered: [Placed], basins: [Basin], from: Int, to: Int) {
  require is_built_from(ordered, basins), 0 <= from < basins.size, 0 <= to < basins.size
  decreases from
  claim (to <= from < basins[to].end) == flows_to(basins, from, to)
  claim if flows_to(basins, from, to) { basins[from].end <= basins[to].end }

  below = ordered[from].below
  if below != sea { span_follows_the_flow(ordered, basins, below, to) }
}

proof fn spans_follow_the_flow(ordered: [Placed], basins: [Basin]) {
  require is_built_from(ordered, basins)
  claim are_linked(basins) and span_all_upstream(basins)

  prove every at, basin in basins {
    every from in 0..basins.size { (at <= from < basin.end) == flows_to(basins, from, at) }
  } by {
    span_follows_the_flow(ordered, basins, from, at)
  }
}
