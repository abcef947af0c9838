// Running a thread that the plan doesn't have, or running one twice, is a panic that says so. It
// comes with a mailbox's lock held, where nothing can contain it, so each gets its own process.
import cores
import exec
import heavykeys { Mailboxes, Plan, Reading }

const plan = Plan { window_length: 60 }

data NotRefused { expected: Text, errors: Text }

fn run_one(thread: Int) {
  heavykeys.run_thread(
    thread,
    (edit sender) => sender.add(Reading { time: 5, key: 1, value: 1 }),
    _ => {},
  )
}

fn expect_panic(command: exec.Command, expected: Str) {
  result = exec.run(command, timeout: 1m)
  errors = result.error.utf8_lossy()
  if result.code() == 0 or not errors.contains(expected) { fail NotRefused { expected, errors } }
}

fn main() {
  misuse = Env.args().first()?.utf8_lossy() else {
    expect_panic("/proc/self/exe outside", "a thread's number must be below plan.threads()")
    expect_panic(
      "/proc/self/exe twice",
      "each thread can run once, so make new mailboxes for each run",
    )
    return
  }

  with Mailboxes = heavykeys.mailboxes(plan) {
    if misuse == "outside" {
      run_one(7)
    } else {
      for _ in 0..2 { cores.each(plan.threads(), run_one) }
    }
  }
}
