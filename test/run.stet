// Takes the largest volumes that the limits allow through the built server, on real sockets and
// files, and kills the server on the way.
//
// It runs in an empty folder, with the program's path in PROGRAM, a free port in PORT, and its
// address in URL.
import exec
import json { Json }
import settings
import unix
import web

data Session is Json { token: Text }
data Run is Json { name: Text, first: Int, last: Int }
data Layout is Json { runs: List<Run> }
data Description is Json { shelf_mark: Text, title: Text, layout: Layout }
data Volume is Json { id: Text, pages_wanted: Int }
data Image is Json { file: Text, number: Int, run: Text? = none, legible: Bool }
data Images is Json { images: List<Image> }
data Job is Json { job: Int }
data Findings is Json { status: Text, rescans: List<Job>, doubts: List<Doubt> }
data PageName is Json { part: Text, number: Int }
data PageNote is Json { page: PageName, note: Text }
data Choice is Json { page: PageName, file: Text }
data Doubt is Json { kind: Text, page: PageName?, file: Text? }
data Clearing is Json { doubts: List<Doubt>, note: Text }
data Line is Json { file: Text? }
data PageList is Json { pages: List<Line> }

// Starts the server, and waits until it says that it's ready.
fn start() -> exec.Child {
  program = settings.program("PROGRAM") else panic("PROGRAM isn't set")
  options = exec.Start {
    output: :pipe,
    error: :inherit,
    overrides: exec.any_environment(),
    settings: [
      exec.EnvVar { name: "HEAD_NAME", value: "head" },
      exec.EnvVar { name: "HEAD_PASSWORD", value: "a long password" },
    ],
  }

  :started(server) = exec.start(program, options) else panic("the server didn't start")
  if Exec.stream(server, :output)?.next() is none { panic("the server didn't start") }
  server
}

fn run_name(run: Int) -> Text { "册".repeat(38) + run.zero_pad(2) }
fn file_name(batch: Str, at: Int) -> Text { "{batch}{at}".pad_start(255, '0') }

// Fifty runs that all use the numbers 1 to 100, which is the most work for the alignment.
fn description(last_page: Int) -> Text {
  runs = List.filled_by(50, run => Run {
    name: run_name(run),
    first: 1,
    last: if run == 49 { last_page } else { 100 },
  })

  json.encode(Description { shelf_mark: "1", title: "账".repeat(200), layout: Layout { runs } })
}

// Every page once, with the first page illegible, and then the last page 5,000 more times.
fn first_scan() -> List<Image> {
  List.filled_by(10_000, at => Image {
    file: file_name("scan", at),
    number: min(at, 4_999) % 100 + 1,
    legible: at > 0,
  })
}

fn rescan() -> List<Image> {
  List.filled_by(10_000, at => Image {
    file: file_name("rescan", at),
    number: 1,
    run: run_name(0),
    legible: true,
  })
}

// Every page but the first is scanned backward, so nothing bears out its number. The other 15,001
// images show a number that no page has.
fn clear_the_most_doubts(api: web.Client) {
  layout = Layout { runs: [Run { name: run_name(0), first: 1, last: 5_000 }] }
  _ = api.post_json<Volume>("/volumes", json.encode(Description {
    shelf_mark: "2",
    title: "账",
    layout,
  }))

  id = api.post_json<Volume>("/claims", "\{}").id
  backward = List.filled_by(10_000, at => Image {
    file: file_name("scan", at),
    number: if at < 4_999 { 5_000 - at } else { 0 },
    legible: true,
  })

  strays = rescan().map(image => Image { ..image, number: 0 })
  _ = api.post_json<Findings>("/volumes/{id}/scan", json.encode(Images { images: backward }))
  var found =
    api.post_json<Findings>("/volumes/{id}/rescans/1", json.encode(Images { images: strays }))
  if found.doubts.size != 20_000 { panic("every image should be doubted") }

  loss = PageNote { page: PageName { part: run_name(0), number: 1 }, note: "损" }
  found = api.post_json<Findings>("/volumes/{id}/losses", json.encode(loss))
  for _ in 0..20 {
    if found.status != "needs_archivist" { panic("doubts are left") }
    clearing = Clearing { doubts: copy found.doubts[..1_000], note: "阅".repeat(200) }
    found = api.post_json<Findings>("/volumes/{id}/clearings", json.encode(clearing))
  }

  _ = api.post_json<PageList>("/volumes/{id}/close", "\{}")
}

// The first page has 10,001 images, which stay aside through a correction until one is chosen.
fn reject_the_most_images(api: web.Client, id: Str) {
  page = PageName { part: run_name(0), number: 1 }
  rejection = PageNote { page, note: "指".repeat(200) }
  _ = api.post_json<Findings>("/volumes/{id}/rejections", json.encode(rejection))
  for last_page in [99, 100] {
    correction = web.Request { method: "PUT", body: :json(description(last_page)) }
    _ = api.request("/volumes/{id}", correction)
  }

  if api.get_json<Volume>("/volumes/{id}").pages_wanted != 1 { panic("one page should be wanted") }
  choice = Choice { page, file: file_name("rescan", 9_999) }
  _ = api.post_json<Findings>("/volumes/{id}/choices", json.encode(choice))
}

// All 5,000 pages are scanned twice over. Then the first gets 10,000 more images, which stay aside,
// or chosen, as the run is renamed.
fn rename_the_most_repeats(api: web.Client) {
  _ = api.post_json<Volume>("/volumes", one_run("a"))
  id = api.post_json<Volume>("/claims", "\{}").id
  twice = List.filled_by(10_000, at => Image {
    file: file_name("scan", at),
    number: at % 5_000 + 1,
    legible: at % 5_000 > 0,
  })

  _ = api.post_json<Findings>("/volumes/{id}/scan", json.encode(Images { images: twice }))
  images = rescan().map(image => Image { ..image, run: none })
  found = api.post_json<Findings>("/volumes/{id}/rescans/1", json.encode(Images { images }))
  if found.doubts.count(doubt => doubt.kind == "repeated") != 4_999 { panic("repeats are doubted") }

  order = PageNote { page: PageName { part: "a", number: 1 }, note: "指" }
  _ = api.post_json<Findings>("/volumes/{id}/rescans", json.encode(order))
  choice = Choice { page: PageName { part: "a", number: 2 }, file: file_name("scan", 1) }
  _ = api.post_json<Findings>("/volumes/{id}/choices", json.encode(choice))
  _ = api.request("/volumes/{id}", web.Request { method: "PUT", body: :json(one_run("b")) })
  lines = api.get_json<PageList>("/volumes/{id}/pages").pages
  if lines[0].file is not none or lines[1].file != choice.file { panic("a decision was undone") }
}

fn one_run(name: Str) -> Text {
  layout = Layout { runs: [Run { name, first: 1, last: 5_000 }] }
  json.encode(Description { shelf_mark: "3", title: "账", layout })
}

fn main() {
  url = settings.url("URL") else panic("URL isn't set")
  var api = web.Client { site: web.site(url) }, server = start()
  token = api.post_json<Session>("/login", `{"name":"head","password":"a long password"}`).token
  api.auth = web.bearer_from_secret(copy token, url)

  _ = api.post_json<Volume>("/volumes", description(99))
  id = api.post_json<Volume>("/claims", "\{}").id
  found =
    api.post_json<Findings>("/volumes/{id}/scan", json.encode(Images { images: first_scan() }))
  [job] = found.rescans else panic("only the first page should need a rescan")
  _ = api.post_json<Findings>("/volumes/{id}/rescans/{job.job}", json.encode(Images {
    images: rescan(),
  }))

  // The last run turns out to have one more page, whose images have all been unplaced till now.
  correction = web.Request { method: "PUT", body: :json(description(100)) }
  _ = api.request("/volumes/{id}", correction)
  loss = PageNote { page: PageName { part: run_name(0), number: 2 }, note: "损".repeat(200) }
  _ = api.post_json<Findings>("/volumes/{id}/rescans", json.encode(loss))
  _ = api.post_json<Findings>("/volumes/{id}/losses", json.encode(loss))
  reject_the_most_images(api, id)
  _ = api.post_json<PageList>("/volumes/{id}/close", "\{}")

  _ = exec.stop(server, :kill, 0s)
  server = start()
  if api.get_json<Images>("/volumes/{id}/images").images != first_scan() + rescan() {
    panic("an image is lost")
  }

  var expected = List.filled_by(5_000, page => Line { file: file_name("scan", page) })
  expected[0].file = file_name("rescan", 9_999)
  expected[1].file = none
  expected[4_999].file = file_name("scan", 9_999)
  if api.get_json<PageList>("/volumes/{id}/final").pages != expected { panic("the list is wrong") }

  clear_the_most_doubts(api)
  rename_the_most_repeats(api)

  // On Windows, :term is a kill.
  stopped = exec.stop(server, :term, 10s)
  if stopped is not :exited(0) and Process.system() is not :windows {
    panic("the server didn't stop cleanly")
  }
}
