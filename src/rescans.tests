// In `pages`, a question mark wants an image and a dot has one.
fn Rescans.after(edit self, pages: Str) -> Text {
  @update(pages.bytes.map(mark => if mark == '?' { Outcome.wanted(:missed) } else { :chosen(0) }))
  @open.map(job => "#{job.number}:{job.first}..{job.end}").join(" ")
}

test "neighboring pages share a job of up to ten" {
  var rescans = Rescans()
  expect rescans.after("?..??.???????????") == "#1:0..1 #2:3..5 #3:6..16 #4:16..17"
}

test "a job keeps its number and its pages while the pages around it change" {
  var rescans = Rescans()
  expect rescans.after("..??...") == "#1:2..4"
  expect rescans.after(".????..") == "#2:1..2 #1:2..4 #3:4..5"
}

test "a job is withdrawn when one of its pages is settled, and the rest get new ones" {
  var rescans = Rescans()
  expect rescans.after("???") == "#1:0..3"
  expect rescans.after("?.?") == "#2:0..1 #3:2..3"
  expect rescans.finish(1) is none
}

test "a finished job that didn't help is issued again, under a new number" {
  var rescans = Rescans()
  expect rescans.after(".?") == "#1:1..2"
  expect rescans.finish(1) == Job { number: 1, first: 1, end: 2 }
  expect rescans.after(".?") == "#2:1..2"
}

test "a number always means the same pages, and a job that's still needed stays" (
  rounds: List<[Bool; 24]>,
) {
  var rescans = Rescans(), known = Map<Int, Job>()
  for is_wanted in rounds {
    needed = rescans.open.filter(job => is_wanted[job.first..job.end].all(it => it))
    _ = rescans.after(is_wanted.map(it => if it { "?" } else { "." }).join(""))
    expect needed.all(job => rescans.open.has(job))
    for job in rescans.open { expect known.get_or_insert(job.number, job) == job }
  }
}
