import ./samples { plain_layout, scan }

fn collated(pages: PageNumber, text: Str) -> Collation {
  var collation = Collation(plain_layout(pages).pages())
  collation.splice(scan("s", text), 0, collation.pages.size)
  collation
}

fn Collation.summary(self) -> Text {
  words = @outcomes.map(outcome => match outcome {
    :wanted(lack) => "{lack.name}"
    :chosen(image) => "{@images[image].file}"
    :lost(_) => "lost"
  })

  words.join(" ")
}

test "a page wants an image if it was missed or is illegible" {
  expect collated(5, "1 3? -? 5").summary() == "s1 missed illegible illegible s4"
}

test "of a page's repeats, the last legible one is chosen" {
  expect collated(2, "1 1 1? 2? 2").summary() == "s2 s5"
}

test "an image that shows its number is preferred to a later one that doesn't" {
  collation = collated(3, "2 1 - 3")
  expect collation.places[2] == Place { page: 1 } and collation.summary() == "s2 s1 s4"
}

test "a rescan fills its own pages, and the earlier images stay" {
  var collation = collated(4, "1 2? 4")
  collation.splice(scan("r", "- 3"), 1, 3)
  expect collation.summary() == "s1 r1 r2 s3"
  expect collation.images == scan("s", "1 2? 4") + scan("r", "- 3")
  expect collation.places[1] == Place { page: 1 }
}

test "a rescan doesn't replace an archivist's choice, or reach outside its pages" {
  var collation = collated(4, "1")
  collation.choose(0, 0)
  collation.splice(scan("r", "1 2 3"), 0, 2)
  expect collation.summary() == "s1 r2 missed missed"
}

test "an image that an archivist moves no longer stands for its old page" {
  var collation = collated(2, "1")
  collation.choose(1, 0)
  expect collation.summary() == "missed s1"
}

test "a page that an illegible image is moved from wants one for the reason that's left" {
  var collation = collated(2, "1")
  collation.order_rescan(0)
  collation.splice(scan("r", "1? 1?"), 0, 1)
  collation.choose(1, 1)
  expect collation.summary() == "illegible r1"
  collation.choose(1, 2)
  expect collation.summary() == "ordered r2"
}
