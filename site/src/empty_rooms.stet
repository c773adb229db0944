// The table of where rooms stood empty for no good reason.
import fields
import extra/data_table
import ./brush
import ./causes
import ./cursor
import ./job
import ./opened
import ./regions { Place }
import ./survey { Spell }
import ./waits
import ./words

// A row of the table, whose floor is counted from 1.
data Wait { floor: Size, from: Size, days: Size, cause: Text, trade: Text }

Wait is fields.Fields

const columns = [
  data_table.column("floor", "Floor"),
  data_table.column("from", "From"),
  data_table.column("days", "Days empty"),
  data_table.column("trade", "Waiting for"),
  data_table.column("cause", "Cause"),
]

fn row_for(spell: Spell) -> Wait {
  cause = causes.cause_of(spell.status) else panic("a wasted spell has a cause")
  trade = spell.status.blamed() else panic("a wasted spell is blamed on a trade")
  Wait {
    floor: spell.floor + 1,
    from: spell.first_day,
    days: spell.days,
    cause: cause.label,
    trade: trade.label,
  }
}

fn show_on_chart(wait: Wait) {
  cursor.choose(wait.from)
  cursor.point_at(Place { floor: wait.floor - 1, day: wait.from })
  Window.scroll_into_view("chart")
}

pub view EmptyRooms() {
  var query = data_table.Query { page_size: 10 }
  live rows = waits.wasted_spells(job.spells, brush.region).map(spell => row_for(spell))
  live longest = @rows.map(wait => wait.days).max() else 0
  live if_empty = if brush.found.floors.closed > 0 {
    "No day was wasted here while the site was open."
  } else {
    "No day was wasted here."
  }

  live table = data_table.table(
    @rows,
    wait => "{wait.floor}-{wait.from}",
    columns,
    @query,
    on.query: @query = value,
  )

  task return_to_first_page {
    restart on opened.source, job.records, brush.region

    @query = @query.with_page(1)
  }

  <header><h2>"Where rooms stood empty"</h2></header>
  <p class="muted">
    "Every wasted spell on {words.region_name(brush.floors, brush.weeks)}. Drying isn't waste, so it isn't listed."
    if job.has_closed_days {
      " Closed days aren't listed either, since no trade answers for them."
    }
  </p>
  <data_table.Table
    table={@table}
    label="Wasted spells"
    empty={@if_empty}
    cards={false}
    class="waits"
  >
    view cell(wait, field) {
      match field {
        "floor" => <button class="link" on.click={show_on_chart(wait)}>"Floor {wait.floor}"</button>
        "from" => "{job.dates.day_name(wait.from)}"
        "days" => <Length wait={wait} longest={@longest}/>
        "trade" => <span class="trade-name" data-trade={wait.trade.lower_ascii()}>
          {wait.trade}
        </span>
        else => "{wait.cause}"
      }
    }
  </data_table.Table>
  <data_table.Footer table={@table}/>
}

view Length(wait: Wait, longest: Int) {
  <span class="length" class.roomy={job.is_under_way}>
    <span>
      "{wait.days}"
      if job.is_under_way and wait.from + wait.days == job.days_to_latest_record {
        <small>" so far"</small>
      }
    </span>
    <span class="bar"><span style.width="{words.bar_width(wait.days, longest)}%"></span></span>
  </span>
}
