// The building on the cursor's day, with each floor level with its row of the plot.
import icons { Icon }
import ./brush
import ./causes
import ./crews { Floor }
import ./cursor
import ./floors { Status }
import ./job
import ./surface { Surface }

pub view Tower() {
  live statuses = job.shown.rows.map(row => row[cursor.day])
  live built = (@statuses.find_last_where(status => status != :unbuilt) else -1) + 1

  <div class="tower">
    for floor, status in @statuses key floor { <Storey floor={floor} status={status}/> }
    if @statuses.any(status => status != :done) { <Crane height={job.up(@built)}/> }
    <Surface axes={:floors}/>
  </div>
}

view Storey(floor: Floor, status: Status) {
  <div class="storey" class.outside={not brush.floors.has(floor)}>
    <span class="floor-number">"{floor + 1}"</span>
    <div
      class="rooms"
      class.unbuilt={status == :unbuilt}
      class.done={status == :done}
      data-cause={causes.cause_of(status)?.name}
      data-trade={status.trade()?.name}
    >
      if status is :working(trade) { <Icon name={icons.hard_hat}/> {trade.label} }
    </div>
  </div>
}

view Crane(height: F64) {
  <svg class="crane" viewBox="0 0 110 46" style.bottom="{height}%" aria-hidden="true">
    // These are the mast, the jib, and the stays that hold the jib up.
    <path d="M30 46V12M36 46V12M30 46l6-6-6-6 6-6-6-6 6-6"/>
    <path d="M8 12H106L102 17H8ZM38 17l5-5 5 5 5-5 5 5 5-5 5 5 5-5 5 5 5-5 5 5 5-5 4 5"/>
    <path d="M30 12l3-11 3 11M10 12L33 1l47 11"/>
    <rect x="9" y="17" width="10" height="7"/>
    <g class="load">
      <path d="M84 17v13l-6 5M84 30l6 5"/><rect x="76" y="35" width="16" height="3"/>
    </g>
  </svg>
}
