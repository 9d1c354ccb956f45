// Short ways to write pages and images in tests.
import ./collation { Image }
import ./layout { Layout, PageNumber, Run }

// One run, called "a", with the pages from 1 through `last`.
pub fn plain_layout(last: PageNumber) -> Layout {
  Layout { runs: [Run { name: "a", first: 1, last }] }
}

// Reads a scan such as "1 2? - 4", where a dash has no number and a question mark is illegible. The
// files are called "{batch}1", "{batch}2" and so on.
pub fn scan(batch: Str, text: Str) -> List<Image> {
  var images = List<Image>()
  for word in text.words() {
    number = word.trim_suffix("?").to_int().map(seen => PageNumber(seen))
    images.push(Image {
      file: "{batch}{images.size + 1}",
      number,
      legible: not word.ends_with("?"),
    })
  }

  images
}
