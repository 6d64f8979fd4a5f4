import random

pub fn stream(code: Int, name: StreamName, flows_into: StreamName? = none) -> Stream {
  Stream { code, name, flows_into }
}

fn refusal(take streams: List<Stream>, take grid: List<List<Int?>>) -> Text {
  _ = Drainage.of(StreamGrid { streams, grid }) catch e { return e.public_message() }
  "accepted"
}

test "a basin has its stream's land and all that's upstream, in whatever order they're listed" {
  streams = [
    stream(30, "Spring", "Creek"),
    stream(40, "Coast"),
    stream(10, "River"),
    stream(20, "Creek", "River"),
    stream(50, "Fork", "River"),
  ]
  grid: List<List<Int?>> = [[30, 30, 20, none], [10, 50, 40, 20]]
  drainage = Drainage.of(StreamGrid { streams: copy streams[..], grid })
  expect drainage.basins.map(
    basin => "{basin.stream.name} {basin.first}..{basin.end} {basin.cells}"
  ) == ["Coast 0..1 1", "River 1..5 6", "Creek 2..4 4", "Spring 3..4 2", "Fork 4..5 1"]
  expect drainage.stream_grid().grid == grid
  expect drainage.index_of((1, 3)) == 7
  expect drainage.index_of(each((0, 3), (0, 4), (2, 0))) is none
}

test "a map that makes no sense is refused, with the reason" {
  (river, creek) = (stream(1, "River"), stream(2, "Creek", "River"))
  expect refusal([river, creek], [[2]]) == "accepted"
  expect refusal([], [[]]).contains("1 to 10000 streams")
  expect refusal([river], [[1], [1, 1]]).contains("same length")
  expect refusal([river], [List.filled(1_000_001, some(1))]).contains("at most 1000000 cells")
  expect refusal([river], [[1, 7]]).contains("no stream has the code 7")
  expect refusal([river], []).contains("no cell drains")
  expect refusal([river, creek], [[1]]).contains("no cell drains into the stream with code 2")
  expect refusal([river, stream(1, "Creek")], [[1]]).contains("same code")
  expect refusal([river, stream(2, "River")], [[1, 2]]).contains("same name")
  expect refusal([creek], [[2]]).contains("unknown")
  expect refusal([stream(1, "River", "River")], [[1]]).contains("circle")
  expect refusal([stream(1, "River", "Creek"), creek], [[1, 2]]).contains("circle")
}

test "a name that the council couldn't put in a URL is refused" {
  for name in ["x̌ʷəlč", "Brook/Spring", "St. Mary", "Mill Cr.; upper", "50% Fork", "a\\b"] {
    expect refusal([stream(1, name)], [[1]]) == "accepted"
  }

  expect StreamName.of(each("", " Creek", "a\nb")) is none
  for name in ["..", "a/../b", "a\\.\\b", "a;.."] {
    expect refusal([stream(1, name)], [[1]]).contains("code 1 has a part that's . or ..")
  }
}

pub type Pick = Int where 0 <= it <= 1000

// The claims on `Drainage.of` say nothing of a map that it refuses. Here stream n flows into an
// earlier one or the sea, and they're listed in any order.
test "any map whose streams form trees is accepted, and reads back" (
  picks: List<(Pick, Pick)>,
  seed: u64,
) {
  count = picks.size + 1
  var streams = [stream(0, "0")] + List.filled_by(picks.size, at => {
    below = picks[at].0 % (at + 2)
    stream(-7 * (at + 1), "{at + 1}", if below <= at { "{below}" } else { none })
  })

  grid: List<List<Int?>> = [
    streams.map<Int?>(each => each.code),
    [none] + picks.map<Int?>(((_, pick)) => streams.get(pick % (count + 1))?.code),
  ]

  var rng = random.new(seed)
  rng.shuffle(edit streams)
  shown = Drainage.of(StreamGrid { streams, grid }).stream_grid()
  expect shown.grid == grid
  expect shown.streams.sorted_by(each => each.code) == streams.sorted_by(each => each.code)
}
