// On real threads, a feed fails while the stage is full of closed windows and another is busy.
import cores
import heavykeys { Mailboxes, Plan, Reading, Window }
import tasks

const towers = 1000
const closed_windows = 99

data Broken {}
data WrongWindow { start: Int }
data Lost { published: Int }
data NotReported {}

locked port Published = Counter { add, total }
locked port Ready = Counter { add, total }

type Counter { count: Int = 0 }

fn Counter.add(edit self) { @count += 1 }

fn Counter.total(self) -> Int { @count }

fn save(window: Window) {
  is_in_turn = window.start == 60 * Published.total()
  is_whole = window.rows.size == towers and window.rows.all(row => row.count == 2)
  if not is_in_turn or not is_whole or tasks.sleep(100us) is not :woke {
    fail WrongWindow { start: window.start }
  }

  Published.add()
}

// Sender 0 never ends by itself. Sender 1 fails once both have closed those windows.
fn run_until_failure(plan: Plan) {
  with Mailboxes = heavykeys.mailboxes(plan) {
    cores.each(
      plan.threads(),
      thread => heavykeys.run_thread(thread, (edit sender) => {
        for minute in 0..Int.max_value() {
          sender.add_all(List.filled_by(towers, key => Reading {
            time: 60 * minute,
            key,
            value: 1,
          }))

          if minute == closed_windows and sender.index == 0 { Ready.add() }
          if minute == closed_windows and sender.index == 1 {
            while Ready.total() == 0 and tasks.yield_now() {}
            fail Broken {}
          }
        }
      }, save),
    )
  }
}

fn check(plan: Plan) {
  with Published = Counter {}, Ready = Counter {} {
    run_until_failure(plan) catch Broken(_) {
      if Published.total() != closed_windows { fail Lost { published: Published.total() } }
      return
    }
  }

  fail NotReported {}
}

fn main() {
  for workers in 1..=20 {
    check(Plan { window_length: 60, senders: 2, workers, mergers: 3 })
  }
}
