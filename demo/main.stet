// Totals a carrier's traffic by tower while a stadium fills and empties, first with every tower on
// one worker, and then with heavy ones spread.
import cores
import heavykeys { Plan, Window }
import ./traffic { Network, minute, stadium }

const network = Network { towers: 2000, packets_per_minute: 1_000_000 }

// The stadium's percentage of the traffic, minute by minute.
const crowd = [0, 2, 10, 40, 70, 70, 20, 1, 0]

fn print_window(window: Window) {
  row = window.row(stadium) else return
  total = window.loads.sum()
  loads = window.loads.map(load => "{load * 100 / total}%".pad_start(4)).join("")
  Console.print(
    "{window.start / minute}".pad_start(6)
      + row.count.with_commas().pad_start(11)
      + "{row.sum}".pad_start(12)
      + "{row.min}..{row.max}".pad_start(10)
      + "  {loads}"
      + "{window.duplicated_rows}".pad_start(12)
  )
}

fn run_match_day(title: Str, plan: Plan) {
  Console.print("{title}\n                   the stadium's tower")
  Console.print("minute    packets       bytes     sizes    workers' loads  extra rows")
  with heavykeys.Mailboxes = heavykeys.mailboxes(plan) {
    cores.each(
      plan.threads(),
      thread => heavykeys.run_thread(thread, (edit sender) => {
        for number, percent in crowd {
          sender.add_all(network.packets(sender.index, number, percent))
        }
      }, print_window),
    )
  }
}

fn main() {
  plan = Plan { window_length: minute, senders: 2, workers: 4, mergers: 2 }
  run_match_day("Each tower on one worker", Plan { ..plan, max_spread: 1 })
  run_match_day("\nHeavy towers spread", plan)
}
