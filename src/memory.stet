// Keeps back enough memory for the broker to start again on what it has saved.
//
// The store takes no more rows once 75% of the limit is in use, even at a start. A start makes the
// same queries and index again, but reads every entry to do so, which can fill another eighth with
// the store's cache. The rest of the margin is for requests that are let in together.
import error
import serving
import server/config

const max_percent = 56

// The memory in use wavers. So once it's full it has to fall to this, or a few requests would go on
// getting in among the refusals for many minutes.
const resume_percent = 53

pub shared port Memory = Gauge { record }

pub type Gauge { is_full: Bool = false }

pub fn Gauge.new() -> Gauge { Gauge {} }

// Returns whether memory now counts as full.
pub fn Gauge.record(edit self, is_over: Bool, is_near: Bool) -> Bool {
  @is_full = is_over or (is_near and @is_full)
  @is_full
}

pub fn is_full() -> Bool {
  Memory.record(serving.lasts_past(max_percent, 0), serving.lasts_past(resume_percent, 0))
}

// This has the same cause as the store's own refusal.
pub fn full() -> error.Error { error.failed("memory is full", :no_memory, :app) }

pub fn too_little_to_start() -> error.Error {
  config.exit_error(
    1,
    "memory is full, so the broker can't start, but nothing is lost. Raise the limit by setting STET_MEMORY to a larger size, such as 512M or 4G, or give its machine more memory",
  )
}
