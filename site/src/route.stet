// The bus's route, which is a loop. The time alone says where on it the bus is.
import shading { smoothstep }

pub table Stop | title: Str {
  library      | "Library Square"
  bridge       | "Harp Bridge"
  fair         | "The Fairground"
  towers       | "Glass Quarter"
  park         | "Linden Park"
  home         | "Home"
}

// In seconds: from one stop to the next, to get up to speed or to brake, and at each stop.
const drive_time = 21.0
const ramp_time = 3.5
const wait_time = 5.0

// `legs` is how far the bus has come, and is a whole number at each stop. `speed` goes up to 1.0.
// `stop` is the one that it's at, or else the next.
pub data Progress { legs: F64, speed: F32, stop: Stop, is_waiting: Bool }

pub fn progress_at(seconds: F64) -> Progress {
  leg = (seconds / (drive_time + wait_time)).floor()
  elapsed = seconds - leg * (drive_time + wait_time)
  braked = elapsed - (drive_time - ramp_time)
  Progress {
    legs: leg + (distance_after(elapsed) - distance_after(braked)) / (drive_time - ramp_time),
    speed: speed_after(elapsed) - speed_after(braked),
    stop: stop_at(leg.to_int_clamped() + 1),
    is_waiting: elapsed >= drive_time,
  }
}

pub fn stop_at(legs: Int) -> Stop { Stop.all[legs.floor_mod(Stop.all.size)] }

fn speed_after(seconds: F64) -> F32 { smoothstep(0, ramp_time, F32(seconds)) }

// The integral of speed_after.
fn distance_after(seconds: F64) -> F64 {
  part = (seconds / ramp_time).clamp(0.0, 1.0)
  ramp_time * (part.powi(3) - part.powi(4) / 2.0) + max(seconds - ramp_time, 0.0)
}
