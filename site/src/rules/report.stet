// The figures that the page shows about the town as it is now.
import ./city { Stop }
import ./crowd { seats }
import ./plan { Color }
import ./town { Tally, Town }

// `left_behind` are those of the waiting whom a full bus has passed.
pub data Queue { waiting: Int, left_behind: Int }

// `percent` is the share of a line's seats that are taken.
pub data Load { percent: Int, full_buses: Int }

pub data Report {
  now: Int,
  riding: Int,
  walking: Int,
  queues: List<Queue>,
  loads: List<Load>,
  today: Tally,
  yesterday: Tally?,
}

pub fn Report.new(town: Town) -> Report {
  Report {
    now: town.now,
    riding: town.crowd.aboard.sum(riders => riders.size),
    walking: town.crowd.walkers.size,
    queues: town.crowd.queues.map(riders => Queue {
      waiting: riders.size,
      left_behind: riders.count(rider => rider.was_left_behind),
    }),
    loads: Color.all.map(color => load_of(town, color)),
    today: town.today,
    yesterday: town.yesterday,
  }
}

fn load_of(town: Town, color: Color) -> Load {
  var counts = List<Int>()
  for id, bus in town.buses {
    if bus.service.color == color { counts.push(town.crowd.aboard[id].size) }
  }

  Load {
    percent: counts.sum() * 100 / max(counts.size * seats, 1),
    full_buses: counts.count(count => count == seats),
  }
}

pub fn Report.queue(self, stop: Stop) -> Queue { @queues[Int(stop)] }
pub fn Report.load(self, color: Color) -> Load { @loads[Int(color)] }
pub fn Report.waiting(self) -> Int { @queues.sum(queue => queue.waiting) }
pub fn Report.left_behind(self) -> Int { @queues.sum(queue => queue.left_behind) }
