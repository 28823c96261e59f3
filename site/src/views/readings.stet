// What the air is like at a point.
import ../rules/point { Point }
import ../rules/storm { Storm }
import ../rules/words

pub view Readings(storm: Storm, at: Point) {
  live air = storm.air(at)

  <dl class="readings">
    <div><dt>"Height"</dt><dd>{words.height(at.y)}</dd></div>
    <div><dt>"Temperature"</dt><dd>{words.temperature(@air.temperature)}</dd></div>
    <div><dt>"Airflow"</dt><dd>{words.climb(storm.wind(at))}</dd></div>
    <div><dt>"Moisture"</dt><dd>{words.moisture(@air)}</dd></div>
  </dl>
}
