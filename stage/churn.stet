// Decides when a worker's directory has gone stale. It only pays if keys come back. If most are new
// in each window, or have gone quiet, a plain tally is quicker and smaller.

// A first window always grows the directory, and so does a second if the first was cut short.
const growing_windows_allowed = 2

// A new directory is started no more often than once in this many windows.
const windows_between_tries = 32

// A directory of this many keys costs too little to matter.
const spare_keys = 64

pub type Churn {
  pub readonly is_stale: Bool = false,
  windows: Int = 0,
  key_count: Size = 0,
  growing_windows: Int = 0,
}

pub fn Churn.new() -> Churn { Churn {} }

// `key_count` is how many keys the directory has.
pub fn Churn.window_opened(edit self, key_count: Size) {
  has_grown = key_count - @key_count > @key_count / 3
  @windows += 1
  @key_count = key_count
  @growing_windows = if has_grown { @growing_windows + 1 } else { 0 }
  @is_stale |= @growing_windows > growing_windows_allowed
}

// `active` of the keys had readings in that window, and `load` is how many. Each quiet key costs a
// little in each window, so a busier one can afford more of them.
pub fn Churn.window_closed(edit self, key_count: Size, active: Size, load: Int) {
  @is_stale |= key_count > (load / 4).clamp(4 * active, 16 * active) + spare_keys
}

pub fn Churn.is_time_to_retry(self) -> Bool { @is_stale and @windows >= windows_between_tries }
