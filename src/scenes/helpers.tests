// What the scenes share. They run the real server on a simulated network, disk and clock.
//
// Unless a scene says otherwise, its volume has the shelf mark "1" and one run, called "main".
import json
import server/scenarios { Reply, TestClient, anonymous, as_user }
import /src/collation { Image }
import /src/layout { Gap, Insert, Layout, PageName, PageNumber, Run }
import /src/page_list { PageList }
import /src/reports { Report }
import /src/samples

// ## People

pub fn try_login(name: Str, password: Str) -> Reply {
  anonymous().post("/login", json.object().put("name", name).put("password", password).finish())
}

pub fn log_in(name: Str) -> TestClient {
  as_user(name).with_login(try_login(name, "{name} password"))
}

pub fn person(name: Str, role: Str) -> Text {
  json.object().put("name", name).put("password", "{name} password").put("role", role).finish()
}

pub fn hire(name: Str, role: Str) -> TestClient {
  expect log_in("head").post("/people", person(name, role)).status() == 201
  log_in(name)
}

pub fn id_of(name: Str) -> Text { try_login(name, "{name} password").text_at("id") }

// ## Layouts

pub fn one_run(last: Int) -> Text {
  `{"runs":[{"name":"main","first":1,"last":` + "{last}" + `}]}`
}

pub fn runs(spans: [(Str, PageNumber, PageNumber)]) -> Text {
  json.encode(Layout { runs: spans.map(((name, first, last)) => Run { name, first, last }) })
}

// The run "main", without these numbers.
pub fn with_gaps(last: PageNumber, numbers: [PageNumber]) -> Text {
  json.encode(Layout {
    runs: [Run { name: "main", first: 1, last }],
    gaps: numbers.map(number => Gap { run: "main", first: number, last: number, note: none }),
  })
}

// The run "main", with a receipt after one of its pages.
pub fn receipt_after(number: Int, last: Int = 4) -> Text {
  one_run(last).trim_suffix("}") + `,"inserts":[{"name":"receipt","after":` + page(number) + `}]}`
}

// The run "main", with these inserts after one of its pages.
pub fn inserts_after(number: PageNumber, last: PageNumber, sizes: [(Str, PageNumber)]) -> Text {
  after = PageName { part: "main", number }
  json.encode(Layout {
    runs: [Run { name: "main", first: 1, last }],
    inserts: sizes.map(((name, pages)) => Insert { name, after, pages }),
  })
}

// ## Requests

pub fn description(shelf_mark: Str, layout: Str) -> Text {
  `{"title":"生产台账","shelf_mark":` + json.quote(shelf_mark) + `,"layout":` + layout + `}`
}

// A scan that's written as `samples.scan` reads it. Its files are "{batch}1.tif", "{batch}2.tif"
// and so on, and a first scan's batch is "".
pub fn report(batch: Str, scan: Str) -> Text {
  images = samples.scan(batch, scan).map(image => Image { ..image, file: "{image.file}.tif" })
  json.encode(Report { images })
}

pub fn page(number: Int, part: Str = "main") -> Text {
  json.object().put("part", part).put("number", number).finish()
}

pub fn choice(number: Int, file: Str, part: Str = "main") -> Text {
  `{"page":` + page(number, part) + `,"file":` + json.quote(file) + `}`
}

// The body of a note of loss, an order or a rejection.
pub fn note_on(number: Int, part: Str = "main") -> Text {
  `{"page":` + page(number, part) + `,"note":"水渍"}`
}

pub fn clearing(doubts: [Text], note: Str = "looked") -> Text {
  `{"doubts":[` + doubts.join(",") + `],"note":` + json.quote(note) + `}`
}

// ## Doubts

pub fn number_doubt(number: Int, file: Str) -> Text {
  `{"kind":"number","page":` + page(number) + `,"file":` + json.quote(file) + `}`
}

pub fn repeated_doubt(number: Int, file: Str) -> Text {
  `{"kind":"repeated","page":` + page(number) + `,"file":` + json.quote(file) + `}`
}

pub fn unplaced_doubt(file: Str) -> Text { `{"kind":"unplaced","file":` + json.quote(file) + `}` }

pub fn not_found_doubt(number: Int, remark: Str? = none, part: Str = "main") -> Text {
  rest = remark.map(text => `,"remark":` + json.quote(text)) else ""
  `{"kind":"not_found","page":` + page(number, part) + rest + `}`
}

pub fn expect_doubts(found: Reply, doubts: [Text]) {
  expect found.json_at("doubts") == "[{doubts.join(",")}]"
}

// ## Replies

// The status and the error's code, as in "409 closed".
pub fn refusal(reply: Reply) -> Text { "{reply.status()} {reply.text_at("error")}" }

// Each page's file, or why it has none.
pub fn listed(list: Reply) -> Text {
  words = json.decode<PageList>(list.body).pages.map(line => {
    line.file else line.wanted.map(lack => "{lack.name}") else "lost"
  })

  words.join(" ")
}

// Each open job's pages, as in "a1 a2, a5".
pub fn jobs(found: Reply) -> Text {
  var shown = List<Text>()
  for job in 0..found.int_at("rescans.size") {
    names = List.filled_by(found.int_at("rescans.{job}.pages.size"), at => {
      name = json.decode<PageName>(found.json_at("rescans.{job}.pages.{at}.page"))
      "{name.part}{name.number}"
    })

    shown.push(names.join(" "))
  }

  shown.join(", ")
}

// ## Work on a volume

// Returns the volume's path.
pub fn register(archivist: TestClient, shelf_mark: Str, layout: Str) -> Text {
  reply = archivist.post("/volumes", description(shelf_mark, layout))
  expect reply.status() == 201
  "/volumes/{reply.text_at("id")}"
}

// Has the head register a volume, and the clerk claim it.
pub fn claimed(clerk: TestClient, layout: Str, shelf_mark: Str = "1") -> Text {
  path = register(log_in("head"), shelf_mark, layout)
  expect clerk.post("{path}/claim", "").status() == 200
  path
}

// The same, and the clerk then reports its first scan.
pub fn scanned(clerk: TestClient, layout: Str, scan: Str, shelf_mark: Str = "1") -> Text {
  path = claimed(clerk, layout, shelf_mark)
  expect clerk.post("{path}/scan", report("", scan)).status() == 200
  path
}

// Corrects a volume's layout, and returns its list of pages and then its unplaced files.
pub fn listed_under(archivist: TestClient, path: Str, layout: Str) -> Text {
  expect archivist.put(path, description("1", layout)).status() == 200
  list = archivist.get("{path}/pages")
  ([listed(list)] + json.decode<PageList>(list.body).unplaced).join(", ")
}

// Clears a volume's only doubt, which has to be about this file.
pub fn clear_the_doubt(path: Str, file: Str) -> Reply {
  head = log_in("head")
  found = head.get("{path}/findings")
  expect found.int_at("doubts.size") == 1 and found.text_at("doubts.0.file") == file
  head.post("{path}/clearings", clearing([found.json_at("doubts.0")]))
}
