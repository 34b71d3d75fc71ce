// What the scripts share.
import unix

pub data Wrong { what: Text }

// The processor's time for this process, which leaves out whatever else the machine was doing.
pub fn time_used() -> Duration {
  :ok(user, kernel, _) = Process.resource_usage() else panic("a process can read its own time")
  Duration.checked_from_micros(user + kernel) else panic("the time is in range")
}
