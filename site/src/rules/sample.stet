// The sample week, on a 16 kW generator that's too small for its site.
import time { Date }
import ./diary { Day, Diary }
import ./edits
import ./jobs { Job, Machines }
import ./plan { Plan }
import ./power { Machine, Outlet, Power, Supply, Watts }
import ./setup { Setup }
import ./telling { Told }
import ./times { Span, hour }

const monday = Date { year: 2027, month: 5, day: 10 }

const single_phase_limit = Power { running: 3600, starting: 7200 }
const three_phase_limit = Power { running: 11_000, starting: 22_000 }
const phase_limit = Power { running: 6000, starting: 11_000 }

pub const supply = Supply {
  generator: Power { running: 16_000, starting: 28_000 },
  l1: phase_limit,
  l2: phase_limit,
  l3: phase_limit,
  outlets: [
    Outlet { label: "1", wiring: :l1, limit: single_phase_limit },
    Outlet { label: "2", wiring: :l1, limit: single_phase_limit },
    Outlet { label: "3", wiring: :l2, limit: single_phase_limit },
    Outlet { label: "4", wiring: :l2, limit: single_phase_limit },
    Outlet { label: "5", wiring: :l3, limit: single_phase_limit },
    Outlet { label: "6", wiring: :l3, limit: single_phase_limit },
    Outlet { label: "7", wiring: :three_phase, limit: three_phase_limit },
    Outlet { label: "8", wiring: :three_phase, limit: three_phase_limit },
  ],
}

table Tool        | label: Str        | running: Watts | starting: Watts | is_three_phase: Bool {
  angle_grinder   | "Angle grinder"   | 2200           | 4000            | false
  bitumen_boiler  | "Bitumen boiler"  | 3200           | 3200            | false
  compressor      | "Compressor"      | 2200           | 6000            | false
  concrete_pump   | "Concrete pump"   | 7500           | 15_000          | true
  dehumidifier    | "Dehumidifier"    | 800            | 2000            | false
  dust_extractor  | "Dust extractor"  | 1400           | 2800            | false
  fan_heater      | "Fan heater"      | 3000           | 3000            | false
  fume_extractor  | "Fume extractor"  | 1100           | 2200            | false
  hoist           | "Hoist"           | 1500           | 4500            | false
  mig_welder      | "MIG welder"      | 7500           | 9900            | true
  paddle_mixer    | "Paddle mixer"    | 1600           | 3200            | false
  plaster_sprayer | "Plaster sprayer" | 5400           | 12_000          | true
  poker_vibrator  | "Poker vibrator"  | 1500           | 3000            | false
  power_float     | "Power float"     | 2200           | 5500            | false
  slurry_vacuum   | "Slurry vacuum"   | 1200           | 2400            | false
  table_saw       | "Table saw"       | 2000           | 5000            | false
  tile_saw        | "Tile saw"        | 2200           | 4400            | false
}

fn Tool.machine(self) -> Machine {
  Machine {
    name: @label,
    draw: Power { running: @running, starting: @starting },
    is_three_phase: @is_three_phase,
  }
}

pub fn machines() -> List<Machine> { Tool.all.map(tool => tool.machine()) }

table Work  | crew: Str    | title: Str           | tools: List<Tool> {
  cut_tiles | "Tilers"     | "Cut floor tiles"    | [:tile_saw, :slurry_vacuum]
  mix       | "Tilers"     | "Mix adhesive"       | [:paddle_mixer]
  weld      | "Welders"    | "Weld the stairs"    | [:mig_welder, :fume_extractor]
  grind     | "Welders"    | "Grind the joints"   | [:angle_grinder]
  rip       | "Carpenters" | "Rip joists"         | [:table_saw, :dust_extractor]
  nail      | "Carpenters" | "Nail the decking"   | [:compressor]
  pour      | "Concreters" | "Pour the slab"      | [:concrete_pump, :poker_vibrator]
  float     | "Concreters" | "Float the slab"     | [:power_float]
  dry       | "Plasterers" | "Dry the walls"      | [:fan_heater, :dehumidifier]
  spray     | "Plasterers" | "Spray the ceilings" | [:plaster_sprayer]
  felt      | "Roofers"    | "Felt the roof"      | [:bitumen_boiler, :hoist]
}

fn needs(work: Work, hours: Int, from: Int = 7, until: Int = 16) -> Job {
  machines: Machines = work.tools.map(tool => tool.machine())
  window = Span { from: from * hour, until: until * hour }
  Job { id: Int(work), crew: work.crew, name: work.title, machines, minutes: hours * hour, window }
}

// The jobs of each day, or none once the week is over.
pub fn jobs_on(date: Date) -> List<Job>? {
  match date.day_number() - monday.day_number() {
    0 => [
      needs(:cut_tiles, 6), needs(:mix, 2), needs(:weld, 7), needs(:grind, 2), needs(:rip, 8),
      needs(:nail, 4), needs(:dry, 6),
    ]
    1 => [
      needs(:cut_tiles, 6),
      needs(:mix, 2),
      needs(:weld, 6),
      needs(:rip, 6),
      needs(:nail, 3),
      needs(:dry, 7),
      needs(:pour, 2, from: 9, until: 13),
      needs(:float, 3, from: 13),
    ]
    2 => [
      needs(:cut_tiles, 7),
      needs(:weld, 5),
      needs(:grind, 3),
      needs(:rip, 6),
      needs(:spray, 5),
      needs(:felt, 4, from: 11),
    ]
    3 => [
      needs(:cut_tiles, 5),
      needs(:mix, 3),
      needs(:weld, 4, until: 12),
      needs(:nail, 7),
      needs(:spray, 4),
      needs(:dry, 4),
      needs(:pour, 2, from: 9, until: 13),
      needs(:felt, 7),
    ]
    4 => [
      needs(:mix, 3),
      needs(:grind, 4),
      needs(:rip, 4),
      needs(:dry, 8),
      needs(:felt, 3, until: 12),
    ]
    else => none
  }
}

// The sample opens on Tuesday morning, so that there's already some credit, and some hours have
// passed.
pub fn opening() -> Diary {
  var first = Setup { supply }
  for job in jobs_on(monday) else [] { edits.save_job(edit first, job) }

  var week = Diary { today: Day { date: monday, plan: Plan(first, 0) } }
  tuesday = monday.with_day(monday.day + 1)
  start_day(edit week, tuesday, jobs_on(tuesday) else [])
  week.today.plan.advance(8 * hour + 30)
  plan = copy week.today.plan
  for crew in telling.not_told_yet(plan, []) { week.today.tell(Told(plan, crew.name)) }

  week
}

// Starts the sample's clock, and pins the pour for when its concrete arrives. That's left out on a
// day with no pour, or if the visitor has changed the generator so that it can't be done.
pub fn start_day(edit week: Diary, date: Date, jobs: [Job]) {
  week.start_day(date, jobs)
  edit plan = week.today.plan
  plan.advance(diary.working_hours(plan).from)
  pour = jobs.first_where(job => job.name == Work.pour.title) else return
  plan.pin(pour.id, Span { from: 10 * hour, until: 12 * hour }) catch _ {}
}
