// README.md's live feed, on links whose readings come as the simulated time passes.
import clock { FakeClock }
import heavykeys { Mailboxes, Reading, Stopped, mailboxes }
import sim
import system { FakeLog }
import tasks
import ../demo/live { live_feed, plan }
import ./harness { Published, Shelf, plain_totals, run_with }

const dawn = 1_800_000_000

locked port Notes = Notebook { note_published, delays }

// How many seconds after its end each window was published.
type Notebook { delay_list: List<Int> = [] }

fn Notebook.note_published(edit self, delay: Int) { @delay_list.push(delay) }

fn Notebook.delays(self) -> List<Int> { @delay_list }

with Published = Shelf.new(), Notes = Notebook {}, Mailboxes = mailboxes(plan)
with Clock = FakeClock { ms: dawn * 1000 }, Log = FakeLog.new()

// A link gives `reading` once the time is `at`. It keeps those that its feed isn't ready for.
data Arrival { at: Moment, reading: Reading }

fn on_time(time: Int, key: Int) -> Arrival {
  Arrival { at: Moment.from_seconds(time), reading: Reading { time, key, value: 1 } }
}

// `publish` takes `first_save` for the first window, and no time for the others.
fn run_links(links: [List<Arrival>], first_save: Duration = 0s) {
  run_with(
    plan,
    (edit sender) => {
      var next = 0
      live_feed(edit sender, link => {
        arrival = try links[link].get(next)
        wait = arrival.at - Clock.now()
        if wait > 0s and tasks.sleep(wait) is not :woke { return none }
        next += 1
        arrival.reading
      })
    },
    window => {
      if window.start == dawn { _ = tasks.sleep(first_save) }
      Notes.note_published(Clock.now().seconds() - window.start - plan.window_length)
      Published.put(window)
    },
  )
}

test "a link that's quiet for ten minutes loses nothing, and holds up no window" {
  sim.set_max_delay(0ms)
  has_reset_clock = each(false, true)
  times = List.filled_by(6000, second => dawn + second)
  var steady = times.map(time => on_time(time, 1))
  quiet = times.filter(time => not 600 <= time - dawn < 1200).map(time => on_time(time, 2))
  if has_reset_clock {
    steady.insert(0, Arrival { ..on_time(3, 1), at: steady[0].at })
  }

  run_links([steady, quiet])

  expect Log.lines.size == Int(has_reset_clock)
  expect Published.all().size == 100
  for minute, window in Published.all() {
    expect window.start == dawn + 60 * minute and window.rows.all(row => row.count == 60)
    expect window.rows.map(row => row.key) == if 10 <= minute < 20 { [1][..] } else { [1, 2] }
  }

  expect Notes.delays().all(delay => delay <= plan.grace + 1)
}

type Trouble = nothing | silence | reset_clock | stuck_clock | clock_minutes_ahead | clock_day_ahead
type Seconds = Int where 1 <= it <= 900
type Spells = List<Spell> where it.size <= 4

data Spell { trouble: Trouble, seconds: Seconds }

// A link gives two readings a second, apart from its silences, and ends with a minute of good ones.
// Those from a bad clock have the key 0.
fn arrivals(spells: [Spell]) -> List<Arrival> {
  var all = List<Arrival>(), start = dawn
  for spell in spells + [Spell { trouble: :nothing, seconds: 60 }] {
    for at in start..start + spell.seconds {
      time = match spell.trouble {
        :nothing => at
        :silence => continue
        :reset_clock => at - start
        :stuck_clock => start
        :clock_minutes_ahead => at + 240
        :clock_day_ahead => at + 86_400
      }

      reading = Reading { time, key: Int(time == at), value: 1 }
      for offset in [0ms, 500ms] {
        all.push(Arrival { at: Moment.from_seconds(at) + offset, reading })
      }
    }

    start += spell.seconds
  }

  all
}

fn expect_good_readings_counted(links: [List<Arrival>]) {
  good = links.flatten().map(arrival => arrival.reading).filter(reading => reading.key == 1)
  expect Published.all().filter_map(window => (Int(window.start), try window.row(1)))
    == plain_totals(60, good).map(((start, rows)) => (start, rows[0]))
}

test "whatever goes wrong on the links, each good reading counts, and each window is on time" (
  first: Spells,
  second: Spells,
) {
  sim.set_max_delay(0ms)
  links = [arrivals(first), arrivals(second)]
  run_links(links)
  expect_good_readings_counted(links)
  expect Notes.delays().all(delay => delay <= plan.grace + 2)
}

test "nor is a good reading lost while a slow save keeps the feeds from their links" (
  first: Spells,
  second: Spells,
) {
  sim.set_max_delay(0ms)

  // By the time that a backlog is read, a clock that was minutes ahead looks right.
  links = [first, second].map(
    spells => arrivals(
      [Spell { trouble: :nothing, seconds: 900 }, Spell { trouble: :nothing, seconds: 900 }]
        + spells.filter(spell => spell.trouble is not :clock_minutes_ahead)
    )
  )

  run_links(links, first_save: 2h)
  expect_good_readings_counted(links)
}

test "a deadline stops a feed whose link is quiet" {
  link: List<Arrival> = [on_time(dawn, 1), on_time(dawn + 3600, 1)]
  expect tasks.limit_waits(90s, () => run_links([link, link])) fails Stopped {}
  expect Clock.now().seconds() < dawn + 100 and Published.all().size == 1
}

const readme: [u8] = embed "../README.md"
const source: [u8] = embed "../demo/live.stet"

test "README.md shows just the feed that's tested here" {
  shown = source.replace("import heavykeys", "import acme/heavykeys")
  expect readme.contains(concat(["```stet\n", shown, "```\n"]))
}
