// The only way from plan.stet to the code that chooses outlets.
//
// Elapsed turns keep the labels that they had, and are saved, shown and checked under those. But a
// job prefers the sockets that it was using, whatever they're called by now. So the code that
// chooses outlets, and nothing else, is given the past under today's labels.
import ./around { Proposal }
import ./jobs { Job, Plug, Turn }
import ./keeping
import ./pairing { Obstacle }
import ./plan { Plan }
import ./power { Circuit, Stage, has_unique_labels }
import ./setup { Setup }
import ./times { Minute, Span }

pub fn rest_of_the_day(
  setup: Setup,
  fixed: [Turn],
  promised: [Turn],
  now: Minute,
  under_way: [Turn],
) -> Proposal {
  around.propose(setup, as_labeled_now(fixed, setup, now), promised, now, under_way)
}

// Only the fixed turns can block a pin. The promised ones just sway which outlets it takes.
pub fn plugs_for_pin(
  plan: Plan,
  job: Job,
  span: Span,
  fixed: [Turn],
  promised: [Turn],
) -> List<Plug> fails Obstacle {
  require plan.now <= span.from
  claim if has_unique_labels(plan.setup.supply.outlets) {
    succeeds == pairing.has_a_way(plan.setup.supply, job.machines, span, fixed)
  }

  (setup, now) = (plan.setup, plan.now)
  usual = jobs.latest_outlets(as_labeled_now(plan.turns, setup, now), job.id, span.from)
  others = as_labeled_now(fixed, setup, now)

  // The past's labels only sway which outlets are preferred, and not whether there's a way.
  prove every plugs: List<Plug> {
    pairing.is_a_way(setup.supply, job.machines, span, others, plugs)
      == pairing.is_a_way(setup.supply, job.machines, span, fixed, plugs)
  } by {
    prove every minute in span.from..span.until {
      every circuit: Circuit {
        every stage: Stage {
          jobs.total_load(others, minute, circuit, stage)
            == jobs.total_load(fixed, minute, circuit, stage)
        }
      }
    }
  }

  plugs = pairing.pair(setup.supply, job.machines, span, others, usual)
  keeping.plugs_for_pin(Turn { job: job.id, span, plugs }, setup, others, promised, now)
}

fn as_labeled_now(turns: [Turn], setup: Setup, now: Minute) -> List<Turn> {
  turns.map(turn => if turn.span.until <= now {
    Turn { ..turn, plugs: plugs_now(turn, setup) }
  } else {
    turn
  })
}

fn plugs_now(elapsed: Turn, setup: Setup) -> List<Plug> {
  var plugs = copy elapsed.plugs
  for since in setup.relabelings.filter(it => elapsed.span.until <= it.at) {
    plugs = since.of_plugs(plugs)
  }

  plugs
}
