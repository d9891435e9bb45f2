// Waiting for other programs to finish with the file.
import io

pub port LongWait {
  // The command has waited for `notice_after`, and is still waiting.
  notice()
}

const notice_after = 10s

// This stands for `forever`, with which the library would print its own notice, for programmers.
const a_thousand_years = 1000 * 365 * 24h

// All of one command's waits, which share one notice. `notice_at` is none once it has been given.
pub type Waiter { notice_at: MonotonicTime? }

pub fn Waiter.new() -> Waiter { Waiter { notice_at: Clock.monotonic() + notice_after } }

// `attempt` is told how long it may wait, and fails with `busy` if that runs out.
pub fn Waiter.wait_for(edit self, attempt: fn(Duration) fails io.Error) {
  if @notice_at is some(notice_at) {
    {
      attempt(max(notice_at - Clock.monotonic(), 0s))
      return
    } catch io.Error { reason: :busy, .. } {
      @notice_at = none
      LongWait.notice()
    }
  }

  attempt(a_thousand_years)
}
