// Divides the pages that still want an image into small jobs.
import server/store
import ./collation { Outcome }

const max_job_pages = 10

// A request to scan the pages `first..end`. A volume never uses a job's number twice.
pub data Job { number: Int, first: Size, end: Size }

pub type Rescans { pub readonly open: List<Job> = [], issued: Int = 0 }
pub Rescans is store.Row

pub fn Rescans.new() -> Rescans { Rescans {} }

// Each page that wants an image is in exactly one job, no other page is in any, and jobs are small.
pub spec fn is_plan(jobs: [Job], outcomes: [Outcome]) -> Bool {
  is_plan_up_to(jobs, outcomes, outcomes.size)
}

spec fn is_plan_up_to(jobs: [Job], outcomes: [Outcome], end: Int) -> Bool {
  (every job in jobs { job.first < job.end <= end and job.end - job.first <= 10 })
    and every page in 0..min(end, outcomes.size) {
      jobs.count(job => job.first <= page < job.end)
        == if outcomes[page] is :wanted(_) { 1 } else { 0 }
    }
}

// Issues jobs for the wanted pages that have none. A clerk may be working on any open job, so one
// stays just as it is unless one of its pages has been settled. Then it's withdrawn.
pub fn Rescans.update(edit self, outcomes: [Outcome]) {
  claim is_plan(@open, outcomes)

  earlier = Map.of(@open, job => (job.first, job))
  var jobs = List<Job>(), first: Size = 0
  while first < outcomes.size {
    // The jobs so far are right for the pages before `first`, and reach no further.
    invariant first <= outcomes.size and is_plan_up_to(jobs, outcomes, first)

    if outcomes[first] is not :wanted(_) {
      first += 1
      continue
    }

    var job = Job { number: @issued + 1, first, end: stretch_end(outcomes, first) }
    if earlier.get(first) is some(kept) and first < kept.end <= job.end {
      job = Job { number: kept.number, first, end: kept.end }
    } else {
      job.end = next_start(earlier, first, job.end)
      @issued += 1
    }

    jobs.push(job)
    first = job.end
  }

  @open = jobs
}

// Where the longest job that could begin at the wanted page `first` would end.
fn stretch_end(outcomes: [Outcome], first: Size) -> Size {
  require first < outcomes.size
  claim first < result <= min(outcomes.size, first + max_job_pages)
  claim every page in first + 1..result { outcomes[page] is :wanted(_) }

  var end = first + 1
  while end < outcomes.size and end - first < max_job_pages and outcomes[end] is :wanted(_) {
    end += 1
  }

  end
}

// The first page after `first` at which an earlier job begins, or else `end`.
fn next_start(earlier: Map<Size, Job>, first: Size, end: Size) -> Size {
  claim if first < end { first < result <= end }

  for page in first + 1..end {
    if earlier.has(page) { return page }
  }

  end
}

// Takes a job off the open list, or returns none if it isn't there.
pub fn Rescans.finish(edit self, number: Int) -> Job? {
  @open.remove(try @open.find_where(job => job.number == number))
}

pub fn Rescans.withdraw_all(edit self) { @open.clear() }
