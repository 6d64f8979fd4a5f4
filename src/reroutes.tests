import ./drainage { Pick, Stream, StreamGrid, stream }

// Each pick leaves a stream out, or has it flow to the sea or into an earlier one. Naming them in
// reverse lets a stream that's above another on one map be below it on the next.
fn tree_of(picks: [Pick], reversed: Bool) -> List<Stream> {
  var streams: List<Stream> = [stream(-1, "first")]
  for at, pick in picks {
    n = if reversed { picks.size - 1 - at } else { at }
    if pick % 7 != 6 {
      streams.push(stream(n, "{n}", streams.get(pick / 7 % (streams.size + 1))?.name))
    }
  }

  streams
}

fn a_cell_each(streams: List<Stream>) -> Drainage {
  Drainage.of(StreamGrid { streams, grid: [streams.map<Int?>(each => each.code)] })
}

fn names_below(streams: [Stream], name: Text) -> List<Text> {
  found = streams.first_where(each => each.name == name) else return []
  [name] + names_below(streams, found.flows_into else return [name])
}

test "a reroute is found just when walking down from some stream misses one that it met before" (
  picks: List<(Pick, Pick, Bool)>,
  reversed: Bool,
) {
  before = tree_of(picks.map(pick => pick.0), reversed: false)
  after = tree_of(picks.map(pick => pick.1), reversed)
  capped = List
    .filled_by(picks.size, n => n)
    .filter(n => picks[n].2)
    .map(n => "{n}")
    .filter(name => after.any(each => each.name == name))

  var parted = List<Reroute>()
  for each in after {
    for below in names_below(before, each.name) {
      if capped.has(below) and not names_below(after, each.name).has(below) {
        parted.push(Reroute { stream: each.name, below })
      }
    }
  }

  match first_reroute(a_cell_each(before), a_cell_each(after), Set.of(capped)) {
    some(found) => expect parted.has(found)
    none => expect parted.is_empty()
  }
}
