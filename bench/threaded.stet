// Runs a stage on real threads over readings that are already in memory.
import cores
import heavykeys { Mailboxes, Plan, Reading, Window }

locked port Published = Shelf { put, take_all }

type Shelf { windows: List<Window> = [] }

fn Shelf.put(edit self, take window: Window) { @windows.push(window) }

fn Shelf.take_all(edit self) -> List<Window> { replace(edit @windows, []) }

// `feeds` has each sender's readings.
pub fn count(plan: Plan, feeds: [List<Reading>]) -> List<Window> {
  with Published = Shelf {}, Mailboxes = heavykeys.mailboxes(plan) {
    cores.each(plan.threads(), thread => {
      heavykeys.run_thread(
        thread,
        (edit sender) => sender.add_all(feeds[sender.index]),
        Published.put,
      )
    })

    Published.take_all()
  }
}
