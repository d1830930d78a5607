// How each crew has fared over the last few days.
import fields
import extra/data_table
import widgets/tabs
import ../rules/diary { Day, Diary }
import ../rules/names
import ../rules/shares { Share }
import ../rules/times { duration }
import ../state
import ./dates { weekday }
import ./timeline { Timeline }

pub data CrewRow { crew: Text, color: Int, overall: Int, credit: Int }
pub CrewRow is fields.Fields

pub view WeekScreen() {
  <main class="screen">
    <hgroup>
      <h1>"The week so far"</h1>
      <p class="muted">
        "The share of its requested time that each crew got. {weekday(state.site.today.date)} is as planned."
      </p>
    </hgroup>
    <SharesTable site={state.site}/>
    <HowItIsShared/>
    if state.site.earlier.last() is some(latest) {
      <EarlierDays key={latest.date} days={state.site.earlier}/>
    }
  </main>
}

view SharesTable(site: Diary) {
  live columns = [data_table.column("crew", "Crew")].list()
    + site.days().map(
      day => data_table.column(
        "{day.date}",
        dates.short(day.date),
        sortable: false,
        has_data: false,
      )
    )
    + [
      data_table.column("overall", "Overall", numeric: true),
      data_table.column("credit", "Next credit", numeric: true),
    ]
  live table = data_table.table(rows_of(site), row => row.crew, @columns, is_paged: false)

  <div class="sheet shares">
    <data_table.Table table={@table} label="Shares by day" empty="No crew has asked for power yet.">
      view cell(row, field) {
        match field {
          "crew" => <b class="name crew-{row.color}">{row.crew}</b>
          "overall" => <b class="overall">"{row.overall}%"</b>
          "credit" => <span class="credit">
            if row.credit == 0 { "None" } else { {duration(row.credit)} }
          </span>
          else => for day in site.days() if "{day.date}" == field {
            <DayCell share={day.share(row.crew)} color={row.color}/>
          }
        }
      }
    </data_table.Table>
  </div>
}

fn rows_of(site: Diary) -> List<CrewRow> {
  names.crews_in_week(site).map(crew => CrewRow {
    crew: crew.name,
    color: crew.color,
    overall: shares.combined(site.days().map(day => day.share(crew.name))).percent(),
    credit: site.today.share(crew.name).credit_for_tomorrow(),
  })
}

view DayCell(share: Share, color: Int) {
  <div class="day crew-{color}">
    if share.asked == 0 {
      <small>"Away"</small>
    } else {
      <span class="gauge"><span style.width="{share.percent()}%"></span></span>
      <b>"{share.percent()}% "</b>
      <small>
        <span>{duration(share.given)}</span>" "<span>"of {duration(share.asked)}"</span>
      </small>
    }
  </div>
}

view HowItIsShared() {
  <section class="sheet method" aria-label="How the power is shared">
    <div>
      <h2>"Limits come first"</h2>
      <p>
        "A job gets a turn only if all of its machines fit, even with everything on the site starting at the same instant."
      </p>
    </div>
    <div>
      <h2>"Shares are evened out"</h2>
      <p>
        "The planner tries several ways through the day, and keeps the one that's best for the crew with the smallest share. If somebody has to go without all day, a crew with less credit gives way, unless its turn is pinned or has begun. With equal credit, the crew that had the higher share of the earlier days gives way."
      </p>
    </div>
    <div>
      <h2>"Told turns are kept"</h2>
      <p>
        "Once a crew has been told, a change keeps its turns where it can, and the others share what's left. A crew that would go without all day takes one turn if it comes first. Share out afresh evens the shares out again."
      </p>
    </div>
    <div>
      <h2>"Waiting becomes credit"</h2>
      <p>
        "A crew that misses 2 h, and asks for 6 h the next day, is weighed as if it had asked for 8 h. A day with 15 min of power or more uses the credit up. A day with less spends none of it, and the time missed is added. If a day is started late, a job asks only for what fits in the rest of its hours."
      </p>
    </div>
  </section>
}

view EarlierDays(days: List<Day>) {
  var shown = days[days.size - 1].date

  <tabs.Tabs
    id="days"
    aria-label="Earlier days"
    items={days.map(day => day.date)}
    selected={@shown}
    on.select={@shown = value}
  >
    view label(date) { "{weekday(date)} {date.day}" }
  </tabs.Tabs>
  <tabs.Panel id="days">
    for day in days if day.date == @shown { <Timeline plan={day.plan}/> }
  </tabs.Panel>
}
