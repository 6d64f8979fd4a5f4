// Finding protected areas by ?q=.
import json
import server/scenarios { Reply, TestClient, anonymous, kill, start }
import ./helpers { Department, joined, log_in, protect, readme_department, with_server }

with scenarios

const roost_reason = "Bald eagle roost by the creek, 100% closed"

data Protected { nest: Text, cedar: Text, roost: Text, creek_bed: Text }

// On README.md's map, the nest is on Creek, the roost is on both streams, and the rest on River.
fn protect_four(council: TestClient) -> Protected {
  Protected {
    nest: protect(council, "[0,0]", "Eagle nest").text_at("id"),
    cedar: protect(council, "[1,0],[1,1]", "Cedar bark gathering").text_at("id"),
    roost: protect(council, "[0,4],[1,4]", roost_reason).text_at("id"),
    creek_bed: protect(council, "[1,2]", "Old creek bed").text_at("id"),
  }
}

fn area_ids(reply: Reply) -> List<Text> {
  expect reply.status() == 200
  json.parse(reply.body).at("protected_areas").items().map<Text>(row => row.at("id").text())
}

// Returns the ids of the areas that a search finds, which have to fit on one page.
fn found_by(person: TestClient, text: Str) -> List<Text> {
  reply = person.get("/protected-areas?q={text.percent_encode()}")
  expect reply.json_at("next") == "null"
  area_ids(reply)
}

test "staff find areas by any part of a reason, in either case" {
  with_server(() => {
    Department { council, forester, .. } = readme_department()
    Protected { nest, roost, .. } = protect_four(council)
    for text in ["eagle", "EAGLE", "agl"] {
      expect forester.get("/protected-areas?q={text}").json_at("protected_areas")
        == "[\{\"id\":\"{nest}\",\"reason\":\"Eagle nest\",\"cell_count\":1},"
          + "\{\"id\":\"{roost}\",\"reason\":\"{roost_reason}\",\"cell_count\":2}]"
    }
  })
}

test "an area is found by its cells' own streams, and not by those further down" {
  with_server(() => {
    Department { council, forester, contractor, .. } = readme_department()
    Protected { nest, cedar, roost, creek_bed } = protect_four(council)
    expect found_by(council, "creek") == [nest, roost, creek_bed]
    for person in [forester, contractor] {
      expect found_by(person, "river") == [cedar, roost, creek_bed]
    }
  })
}

test "a contractor or the admin never finds an area by its reason" {
  with_server(() => {
    Department { council, contractor, .. } = readme_department()
    Protected { nest, roost, .. } = protect_four(council)
    for person in [contractor, log_in("admin")] {
      expect found_by(person, "eagle") == []
      expect found_by(person, "creek") == [nest, roost]

      // A `next` would give away that a later area has the word in its reason.
      full_page = person.get("/protected-areas?q=creek&limit=2")
      expect full_page.json_at("next") == "null" and not full_page.contains("reason")
    }

    expect anonymous().get("/protected-areas?q=creek").status() == 401
  })
}

test "a search has no words or wildcards, and an empty one is the whole list" {
  with_server(() => {
    Department { council, ecologist, contractor, .. } = readme_department()
    Protected { nest, cedar, roost, creek_bed } = protect_four(council)
    expect found_by(ecologist, "eagle nest") == [nest]
    expect found_by(ecologist, "%") == [roost]
    for text in ["nest%20eagle", ".*"] {
      nothing = ecologist.get("/protected-areas?q={text}")
      expect nothing.status() == 200 and nothing.body == `{"protected_areas":[],"next":null}`
    }

    for person in [ecologist, contractor] {
      expect found_by(person, "") == [nest, cedar, roost, creek_bed]
      expect person.get("/protected-areas?q=").body == person.get("/protected-areas").body
    }
  })
}

test "in a search, any character but A to Z matches only itself" {
  with_server(() => {
    council = readme_department().council
    spaced = protect(council, "[0,0]", "Élan [a+b]").text_at("id")
    broken = protect(council, "[0,1]", "élan\nx/../y").text_at("id")
    for text in [" ", "lan ", "ÉLAN", "[A+B]"] { expect found_by(council, text) == [spaced] }
    for text in ["\n", "éLAN", "/../"] { expect found_by(council, text) == [broken] }
    for text in ["elan", " élan", "a b", "\{a"] { expect found_by(council, text) == [] }
  })
}

test "the pages of a search count only its matches" {
  with_server(() => {
    Department { council, forester, .. } = readme_department()
    Protected { nest, roost, creek_bed, .. } = protect_four(council)
    first = forester.get("/protected-areas?q=creek&limit=2")
    expect area_ids(first) == [nest, roost]

    second = forester.get("/protected-areas?q=creek&limit=2&from={first.text_at("next")}")
    expect area_ids(second) == [creek_bed] and second.json_at("next") == "null"
  })
}

test "a search goes by the map and the areas as they are now" {
  with_server(() => {
    Department { council, ecologist, forester, .. } = readme_department()
    Protected { nest, roost, creek_bed, .. } = protect_four(council)
    renamed =
      `{"streams":[{"code":1,"name":"River"},{"code":2,"name":"Elk Fork","flows_into":"River"}],`
        + `"grid":[[null,2,2,2,2],[1,1,1,1,1]]}`
    expect ecologist.put("/map", renamed).status() == 204
    expect found_by(forester, "elk") == [roost]
    expect found_by(forester, "creek") == [roost, creek_bed]
    expect found_by(forester, "eagle") == [nest, roost]

    expect council.delete("/protected-areas/{roost}").status() == 204
    kill()
    start([])
    expect found_by(forester, "eagle") == [nest]
  })
}

// Texts are spelled from a few pieces, so that they often match. The model of a search compares
// those pieces, and shares nothing with the server's search.
table Piece | text: Str | letter: Int {
  small_a   | "a"       | 0
  capital_a | "A"       | 0
  small_e   | "é"       | 1
  capital_e | "É"       | 2
  percent   | "%"       | 3
}

type Spelling = List<Piece> where 1 <= it.size <= 4
type Column = Int where 0 <= it < 4
type Columns = List<Column> where 1 <= it.size <= 3
data DrawnArea { columns: Columns, reason: Spelling }

fn spelled(pieces: [Piece]) -> Text { pieces.map<Text>(piece => piece.text).join("") }

fn occurs_in(whole: [Piece], wanted: [Piece]) -> Bool {
  letters = wanted.map(piece => piece.letter)
  for first in 0..whole.size {
    if whole[first..].first_items(wanted.size).map(piece => piece.letter) == letters { return true }
  }

  false
}

// Returns a map of one row, in which stream 0 flows into stream 1.
fn map_of_two(names: [Spelling], row: Str) -> Text {
  (upper, lower) = (json.quote("{spelled(names[0])} 0"), json.quote("{spelled(names[1])} 1"))
  """
    \{"streams":[\{"code":0,"name":{upper},"flows_into":{lower}},\{"code":1,"name":{lower}}],
    "grid":[[{row}]]}
    """
}

// Follows a list of areas through its pages, each of which has to be full if another follows.
fn area_rows(person: TestClient, query: Str, limit: Int) -> List<Text> {
  var rows = List<Text>(), from = ""
  loop {
    reply = person.get("/protected-areas?limit={limit}&from={from}{query}")
    page = json.parse(reply.body)
    on_page = page.at("protected_areas").items().map<Text>(row => row.json())
    expect from.is_empty() or not on_page.is_empty()
    rows.extend(on_page)
    from = page.at("next").opt_text() else return rows
    expect on_page.size == limit
  }
}

test "a search gives just the matching rows of that person's full list, in order and once" (
  names: [Spelling; 2],
  areas: [DrawnArea; 6],
  text: [Piece; 2],
) {
  set_time_limit(5m)
  with_server(() => {
    (council, ecologist) = (joined("cal", :council), joined("eve", :ecologist))
    expect ecologist.put("/map", map_of_two(names, "1,0,0,1")).status() == 204
    for area in areas {
      cells = area.columns.map(column => "[0,{column}]").join(",")
      expect protect(council, cells, spelled(area.reason)).status() == 201
    }

    // Each stream now has the column of its number. The third feeds none, and the last is gone.
    expect ecologist.put("/map?resize=true", map_of_two(names, "0,1,null")).status() == 204

    for (person, is_staff) in [(ecologist, true), (log_in("admin"), false)] {
      full_list = area_rows(person, "", 100)
      for wanted in [text[..1], text[..]] {
        var expected = List<Text>()
        for position, area in areas {
          if (is_staff and occurs_in(area.reason, wanted))
              or area.columns.any(column => column < 2 and occurs_in(names[column], wanted)) {
            expected.push(full_list[position])
          }
        }

        for limit in [1, 2, 100] {
          expect area_rows(person, "&q={spelled(wanted).percent_encode()}", limit) == expected
        }
      }
    }
  })
}
