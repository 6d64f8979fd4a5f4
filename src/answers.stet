// How a verdict, and the room in each basin, are shown in a reply.
import json { Json }
import ./basins { Cells }
import ./caps { Room }
import ./drainage { Cell }
import ./forest { Answer }
import ./regrowth { Percent, Year }

pub data RoomView is Json {
  stream: Text,
  cap_percent: Percent,
  tightest_year: Year,
  room_cells: Cells,
}

// Whether these views say all that the rooms do, in the same order.
pub spec fn show_rooms(views: [RoomView], rooms: [Room]) -> Bool {
  views.size == rooms.size and every at, room in rooms {
    views[at].stream == room.cap.basin.stream.name
      and views[at].cap_percent == room.cap.percent
      and views[at].tightest_year == room.tightest_year
      and views[at].room_cells.units == room.parts
  }
}

pub fn room_views(rooms: [Room]) -> List<RoomView> {
  claim show_rooms(result, rooms)

  rooms.map(room => RoomView {
    stream: room.cap.basin.stream.name,
    cap_percent: room.cap.percent,
    tightest_year: room.tightest_year,
    room_cells: Cells.units(room.parts),
  })
}

// `id` is there once the work is approved, and `error` if it's refused, as in any other refusal.
// `first_year` is always there, and is null if no year fits. `plan` is the one for which a revision
// is refused.
pub data AnswerView is Json {
  id: Text? = none,
  error: Text? = none,
  plan: Text? = none,
  verdict: Text,
  first_year: Year??,
  protected_cells: List<Cell>? = none,
  basins: List<RoomView>,
}

// Whether this reply says all that the answer does, for work that was proposed for `year`.
pub spec fn AnswerView.shows(self, answer: Answer, year: Year) -> Bool {
  show_rooms(@basins, answer.rooms) and match answer.verdict {
    :fits => @verdict == "fits" and @first_year == some(year)
    :over_cap(first_year) => @verdict == "over_cap" and @first_year == some(first_year)
    :protected(cells) =>
      @verdict == "protected" and @first_year is some(none) and @protected_cells == cells
  }
}

pub fn view(answer: Answer, year: Year) -> AnswerView {
  claim result.shows(answer, year) and result.id is none and result.error is none

  basins = room_views(answer.rooms)
  match answer.verdict {
    :fits => AnswerView { verdict: "fits", first_year: some(year), basins }
    :over_cap(first_year) => AnswerView {
      verdict: "over_cap",
      first_year: some(first_year),
      basins,
    }
    :protected(cells) => AnswerView {
      verdict: "protected",
      first_year: some(none),
      protected_cells: cells,
      basins,
    }
  }
}
