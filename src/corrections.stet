// What a candidate changed between one sending of their history and the next.
import ./rows { Job, Sending }

pub data Changed { before: Job, after: Job }

pub data Correction { changed: List<Changed>, removed: List<Job>, added: List<Job>, is_sent: Bool }

fn Correction.is_empty(self) -> Bool {
  @changed.is_empty() and @removed.is_empty() and @added.is_empty()
}

// Whether it gives this job as one that used to be in the history.
pub spec fn Correction.recalls(self, job: Job) -> Bool {
  @removed.has(job) or any it in @changed { it.before == job }
}

pub spec fn has_job(history: Map<Text, Job>, job: Job) -> Bool {
  any id: Text { history.get(id) == job }
}

// Whether each of the first `count` sendings was followed by no correction.
spec fn are_unchanged(earlier: [Sending], present: Map<Text, Job>, count: Int) -> Bool {
  every at, sending in earlier {
    at >= count or between(sending.jobs, earlier.get(at + 1)?.jobs else present, true).is_empty()
  }
}

// Takes the histories that were sent back, oldest first, and the one that followed the last of
// them. The result is oldest first too.
pub fn list(earlier: [Sending], present: Map<Text, Job>, is_sent: Bool) -> List<Correction> {
  claim result.is_empty() == are_unchanged(earlier, present, earlier.size)
  claim every sending in earlier {
    every _, job in sending.jobs {
      has_job(present, job) or any it in result { it.recalls(job) }
    }
  }

  var found = List<Correction>()
  for at, sending in earlier {
    invariant found.is_empty() == are_unchanged(earlier, present, at)
    invariant every done in earlier[..at] {
      every _, job in done.jobs {
        has_job(earlier.get(at)?.jobs else present, job) or any it in found { it.recalls(job) }
      }
    }

    correction = match earlier.get(at + 1) {
      some(next) => between(sending.jobs, next.jobs, true)
      none => between(sending.jobs, present, is_sent)
    }

    if not correction.is_empty() { found.push(correction) }
  }

  found
}

// Whether `list` would find anything. This stops at the first correction, since the list of checks
// asks it of every check.
pub fn are_any(earlier: [Sending], present: Map<Text, Job>) -> Bool {
  claim result == not are_unchanged(earlier, present, earlier.size)

  for at, sending in earlier {
    if not between(sending.jobs, earlier.get(at + 1)?.jobs else present, true).is_empty() {
      return true
    }
  }

  false
}

// A position is followed by its id, since its references are.
fn between(before: Map<Text, Job>, after: Map<Text, Job>, is_sent: Bool) -> Correction {
  claim every it: Changed {
    result.changed.has(it)
      == (it.before != it.after
        and any id: Text { before.get(id) == it.before and after.get(id) == it.after })
  }

  // Nothing goes or comes unnoticed.
  claim every _, job in before { has_job(after, job) or result.recalls(job) }
  claim every _, job in after {
    has_job(before, job) or result.added.has(job) or any it in result.changed { it.after == job }
  }

  // Nobody is said to have removed or added a position that they didn't.
  claim every job in result.removed {
    any id: Text { before.get(id) == job and not after.has(id) }
  }

  claim every job in result.added {
    any id: Text { after.get(id) == job and not before.has(id) }
  }

  changed = before.filter_map((id, was) => {
    now = try after.get(id)
    if now == was { none } else { some(Changed { before: was, after: now }) }
  })

  // A position that's removed and entered again has a new id, but makes no difference.
  (gone, come) = (only_in(before, after), only_in(after, before))
  Correction { changed, removed: without(gone, come), added: without(come, gone), is_sent }
}

fn only_in(history: Map<Text, Job>, other: Map<Text, Job>) -> List<Job> {
  history.filter((id, _) => not other.has(id)).values()
}

// Each of `others` cancels just one job that's like it.
fn without(jobs: [Job], others: [Job]) -> List<Job> {
  var left: List<Job> = jobs
  for other in others {
    if left.find(other) is some(at) { _ = left.remove(at) }
  }

  left
}
