// Shares out the process's limit on open files, so that uploads can't stop anything else.
import error
import unix { Process }
import server/http
import server/slots
import ./bundle

const least_limit = 1_024  // README.md asks for this.
const for_store_and_log = 64

// The library keeps this many open for each of an upload's files, until all of them are saved.
const per_uploaded_file = 2

// That leaves 10 s of a request's time for saving the upload.
const max_wait = 20s

pub fn limit() -> Int {
  :ok(soft, _) = Process.resource_limit(:files) else return least_limit
  soft
}

fn for_uploads(limit: Int) -> Size { max(per_uploaded_file * bundle.max_files, limit / 8) }

// Returns how many connections fit in the files that uploads, the store and the log leave over.
//
// None leaves the choice to the library, which gives connections three quarters of the limit. That
// suits a limit of 3,200 or more, where uploads only take an eighth. It's also none below the least
// limit, where no number would leave enough.
pub fn max_connections(limit: Int) -> Int? {
  claim if result is some(connections) {
    connections + connections * 3 / 8 + for_uploads(limit) + for_store_and_log <= limit
  }

  if limit < least_limit or for_uploads(limit) <= limit / 8 { return none }
  left_over = limit - for_uploads(limit) - for_store_and_log

  // The library lets three in eight connections be downloads, which each have a stored file open
  // besides their socket. So every 8 connections need 8 + 3 files.
  left_over * 8 / (8 + 3)
}

expect max_connections(1_024) == 407 and max_connections(each(1_023, 3_200)) is none

// Runs `save` once an upload of this many files fits in the uploads' share.
pub fn in_turn<R>(advertiser: Str, file_count: Size, save: fn() -> R fails error.Error) -> R {
  needed = per_uploaded_file * file_count
  when_free(needed, 0s, save)
    else in_line(advertiser, () => when_free(needed, max_wait, save) else fail too_busy())
}

fn when_free<R>(needed: Size, timeout: Duration, save: fn() -> R fails error.Error) -> R? {
  slots.run_when_free_by_size("open files", needed, for_uploads(limit()), timeout, save)
}

// A waiting upload is one of the requests that may run at once, so the line has to leave some for
// verdicts. One advertiser may have half of its places.
fn in_line<R>(advertiser: Str, wait: fn() -> R fails error.Error) -> R {
  requests = http.capacity()?.max_running else panic("only a request waits in line")
  everyone = slots.Limit { name: "waiting uploads", max_per_key: requests / 2 }
  own = slots.Limit { name: "own waiting uploads", max_per_key: requests / 4 }
  slots.try_run(own, advertiser, () => slots.try_run(everyone, "", wait) else fail too_busy())
    else fail too_busy()
}

fn too_busy() -> error.Error {
  error.with_retry_after(error.unavailable("too many uploads are waiting"), 5s)
}
