// The queues through the day, against yesterday's.
import ../rules/day
import ../rules/town { Reading }

const width = 288
const height = 56

pub view QueueChart(today: [Reading], yesterday: [Reading]) {
  peak = max(most_waiting(today), most_waiting(yesterday))
  top = max(peak, 500)

  <figure>
    <svg
      viewBox="0 0 {width} {height + 13}"
      role="img"
      aria-label="The queues through the day, which peaked at {peak} people"
    >
      <polygon class="waiting" points={area(today, top, reading => reading.waiting)}/>
      <polygon class="left-behind" points={area(today, top, reading => reading.left_behind)}/>
      <polyline class="yesterday" points={curve(yesterday, top, reading => reading.waiting)}/>
      <line x1="0" x2={width} y1={height} y2={height}/>
      for hour in [8, 12, 16, 20, 0, 4] {
        <text x={x_of(hour * day.hour)} y={height + 12}>{hour.zero_pad(2)}</text>
      }
    </svg>
    <figcaption>
      if yesterday.is_empty() { "Queues today" } else { "Queues today, and yesterday's dashed" }
    </figcaption>
  </figure>
}

fn most_waiting(readings: [Reading]) -> Int {
  readings.map(reading => reading.waiting).max() else 0
}

fn x_of(time: Int) -> Int { day.since_daybreak(time) * width / day.day }

fn curve(readings: [Reading], top: Int, count: fn(Reading) -> Int) -> Text {
  readings.map(reading => "{x_of(reading.time)},{height - count(reading) * height / top}").join(" ")
}

fn area(readings: [Reading], top: Int, count: fn(Reading) -> Int) -> Text {
  (some(first), some(last)) = (readings.first(), readings.last()) else return ""
  "{x_of(first.time)},{height} {curve(readings, top, count)} {x_of(last.time)},{height}"
}
