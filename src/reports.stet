// A clerk's report of a scan, and the checks that its images have to pass.
import error
import json { Json }
import unicode
import ./collation { Image }
import ./layout { Layout, Note, max_pages }

type Images = List<Image> where it.size <= 2 * max_pages

// The images are in the order that they were scanned.
pub data Report is Json { images: Images, remark: Note? = none }

pub fn Report.check_runs(self, layout: Layout) {
  for at, image in @images {
    if image.run is some(name) and not layout.runs.any(run => run.name == name) {
      fail error.bad_request("images[{at}] names no run of this volume", code: "unknown_run")
    }
  }
}

// A scanner that saves under an earlier image's name would overwrite that image, and many disks
// ignore case.
pub fn Report.check_files(self, earlier: [Image]) {
  claim if succeeds { overwrites_nothing(earlier + @images, earlier.size) }

  var files = Set.of(earlier.map(image => unicode.fold_simple(image.file)))
  for at, image in @images {
    invariant every other in earlier { files.has(unicode.folded(other.file)) }
    invariant every done in 0..at { files.has(unicode.folded(@images[done].file)) }

    if not files.add(unicode.fold_simple(image.file)) {
      fail error.conflict("images[{at}] has the file name of an earlier image", code: "file_reused")
    }
  }
}

// Each image from `start` on has a name that differs from every earlier one by more than its case.
pub spec fn overwrites_nothing(images: [Image], start: Int) -> Bool {
  every at in max(start, 0)..images.size {
    every earlier in 0..at {
      unicode.folded(images[earlier].file) != unicode.folded(images[at].file)
    }
  }
}
