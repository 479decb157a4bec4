// Catches the signals that stop a session, and leaves time to save, however many of them come.
//
// `sockets.until_signal` won't do, since it lets a second Ctrl-C kill the program. The signals are
// read on a core of their own, so that a write that hangs can't hold up the message or the limit.
import cores
import sockets { SignalQueue }
import tasks
import unix { SignalKind }

// If several come, the program ends by the one that's first here.
const stop_signals: List<SignalKind> = [:term, :int, :hup]

// How long saving may take after the first signal.
const time_to_save = 1m

const arrival = tasks.Notify.new()

locked port Received = Arrivals { add, strongest }

default Received = Arrivals {}

type Arrivals { signals: List<SignalKind> = [] }

fn Arrivals.add(edit self, signal: SignalKind) {
  @signals.push_unique(signal)
  arrival.wake_all()
}

fn Arrivals.strongest(self) -> SignalKind? {
  stop_signals.first_where(signal => @signals.has(signal))
}

// A task can't edit what it captures, so the work is lent its input and a place for its result.
type Job<T> { input: T, exit_code: u8 = 0 }

// Runs `work`, and returns its exit code. A signal only cancels what the work runs inside
// `cancel_at_signal`. It then ends the program, once main has returned.
pub fn with_signals_caught<T>(take input: T, work: concurrent fn(edit T) -> u8) -> u8 {
  var job = Job { input }
  sockets.receive_signals(not_ignored(stop_signals), queue => {
    tasks.cancel_when_with(
      edit job,
      () => cores.each(2, core => if core == 1 { watch(queue) }),
      (edit running) => {
        _ = tasks.sleep(0s)  // This lets the other core start before the work can block this one.
        running.exit_code = work(edit running.input)
      },
    )

    // The work may have ended before the other core saw these.
    while queue.next(wait: 0s) is some(signal) { note(signal) }
  })

  if Received.strongest() is some(signal) { Signals.exit_with_signal(signal) }
  job.exit_code
}

// Runs `step`, and cancels it when a signal comes, or at once if one has come already.
pub fn cancel_at_signal<R, E>(step: fn() -> R fails E) -> R {
  tasks.cancel_when(step, wait_for_signal)
}

fn wait_for_signal() {
  _ = arrival.wait_until(() => Received.strongest() is not none)
}

// Returns when it's canceled, unless the time to save runs out first.
fn watch(queue: SignalQueue) {
  first = queue.next() else return
  tasks.limit_waits(time_to_save, () => {
    note(first)
    while queue.next() is some(signal) { note(signal) }
  })

  if not tasks.is_canceled() {
    Signals.exit_with_signal(first)
    Log.line("retake: gave up, since the lesson wasn't saved within a minute")
    tasks.quit(first.exit_code())
  }
}

fn note(signal: SignalKind) {
  if Received.strongest() is none { Log.line("saving the lesson") }
  Received.add(signal)
}

// A queue would catch even a signal that the program was started to ignore, as SIGINT is after a
// script's `&`. `Signals.catch` leaves those out.
fn not_ignored(signals: [SignalKind]) -> List<SignalKind> {
  :held(level, caught) = Signals.catch(signals, mutes: false, ms: 0) else return signals.list()
  _ = Signals.release(level, failed: false)
  caught
}
