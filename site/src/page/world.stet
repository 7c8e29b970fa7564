// Keeps the town running, and draws it on each frame. The town goes on even while there's no GPU.
import browser
import gpu
import ../rules/day
import ../rules/report { Report }
import ../rules/town { Town }
import ./map_view
import ./painter { Painter }
import ./planner

// The page opens in the evening rush, once the buses have had time to spread out.
pub const opening_time = 17 * day.hour + 900

// `pace` is how many of the town's seconds pass in a real one.
pub table Speed | label: Str | pace: F64 {
  paused        | "Pause"    | 0.0
  normal        | "Play"     | 40.0
  fast          | "Fast"     | 160.0
  fastest       | "Fastest"  | 640.0
}

// Little happens in the small hours, so they go by this many times faster.
const night_hurry = 6.0

pub var speed = Speed.normal
pub var has_gpu: Bool? = none
pub var latest: Report? = none

// A hidden tab gets no frames, so a GPU can go and another come between one frame and the next.
var gpus_lost = 0

pub fn set_speed(chosen: Speed) { @speed = chosen }

// A browser may take its GPU away, as after a long sleep, and then have none for a while.
task find_gpu {
  loop {
    @has_gpu = await gpu.start()
    if @has_gpu == true {
      await gpu.lost()
      @has_gpu = none
      @gpus_lost += 1
    }

    await sleep(2s)
  }
}

task play {
  var town = Town(planner.guide, 1), now = F64(opening_time)
  var painter: Painter? = none, losses_seen = 0
  town.run_until(opening_time)
  @latest = Report(town)
  var last_frame = await Window.next_frame()
  loop {
    frame = await Window.next_frame()

    // A hidden tab gets no frames, so the gap is limited.
    seconds = min(frame - last_frame, 250.0) / 1000.0
    if town.guide.plan != planner.plan { town.adopt(planner.guide) }
    now += seconds * pace_at(town.now)
    town.run_until(now.to_int_clamped())

    // The figures would be unreadable if they changed on every frame.
    if (frame / 250.0).floor() != (last_frame / 250.0).floor() { @latest = Report(town) }
    last_frame = frame
    map_view.measure()
    if losses_seen != @gpus_lost { (painter, losses_seen) = (none, @gpus_lost) }
    if painter is none and @has_gpu == true { painter = Painter() }
    if edit painter is some(ready) { ready.paint(town, now, seconds) }
  }
}

fn pace_at(now: Int) -> F64 {
  is_asleep = now % day.day < 6 * day.hour
  if is_asleep { min(@speed.pace * night_hurry, 2 * Speed.fastest.pace) } else { @speed.pace }
}
