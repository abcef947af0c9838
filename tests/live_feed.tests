// README.md's live feed, on links whose readings come as the simulated time passes.
import clock { FakeClock }
import heavykeys { Mailboxes, Reading, Window, mailboxes }
import sim
import system { FakeLog }
import tasks
import ../demo/live { live_feed, plan }
import ./harness { Published, Shelf, plain_totals, published_totals, run_with }

const dawn = 1_800_000_000

locked port Notes = Notebook { note_published, delays }

// How many seconds after its end each window was published.
type Notebook { delay_list: List<Int> = [] }

fn Notebook.note_published(edit self, delay: Int) { @delay_list.push(delay) }

fn Notebook.delays(self) -> List<Int> { @delay_list }

with Published = Shelf.new(), Notes = Notebook {}, Mailboxes = mailboxes(plan)
with Clock = FakeClock { ms: dawn * 1000 }, Log = FakeLog.new()

// A link gives `reading` once the time is `at`. It keeps those that its feed isn't ready for.
data Arrival { at: Int, reading: Reading }

fn on_time(time: Int, key: Int) -> Arrival {
  Arrival { at: time, reading: Reading { time, key, value: 1 } }
}

// `publish` takes `first_save` for the first window, and no time for the others.
fn run_links(links: [List<Arrival>], first_save: Duration = 0s) {
  run_with(
    plan,
    (edit sender) => {
      var next = 0
      live_feed(edit sender, link => {
        arrival = try links[link].get(next)
        wait = Moment.from_seconds(arrival.at) - Clock.now()
        if wait > 0s and tasks.sleep(wait) is not :woke { return none }
        next += 1
        arrival.reading
      })
    },
    window => {
      if window.start == dawn { _ = tasks.sleep(first_save) }
      Notes.note_published(Clock.now().seconds() - window.start - plan.window_length)
      Published.put(window)
    },
  )
}

test "a link that's quiet for ten minutes loses nothing, and holds up no window" {
  sim.set_max_delay(0ms)
  has_reset_clock = each(false, true)
  times = List.filled_by(6000, second => dawn + second)
  var steady = times.map(time => on_time(time, 1))
  quiet = times.filter(time => not 600 <= time - dawn < 1200).map(time => on_time(time, 2))
  if has_reset_clock { steady.insert(0, Arrival { ..on_time(3, 1), at: dawn }) }
  run_links([steady, quiet])

  expect Log.lines.size == Int(has_reset_clock)
  expect Published.all().size == 100
  for minute, window in Published.all() {
    expect window.start == dawn + 60 * minute and window.rows.all(row => row.count == 60)
    expect window.rows.map(row => row.key) == if 10 <= minute < 20 { [1][..] } else { [1, 2] }
  }

  expect Notes.delays().all(delay => delay <= plan.grace + 1)
}
