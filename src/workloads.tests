// The loads that tests send, and the databases that they send them to, with no server.
import ./balances { Load }
import ./calendar { Time, day }
import ./history { History, Interval }
import ./ledger { Ledger }
import ./model { Model }
import ./replay { Comparison, Question }
import ./reports
import ./sizes { Plan }
import ./state { Database }

pub type PhaseHours = Int where 0 <= it <= 20
pub type Extra = Int where 1 <= it <= 3_600
pub type LoadRoot = Int where 0 <= it <= 120  // The square root of a load.
pub type Skew = Int where 0 <= it <= 30

// Where the server's clock is when a customer asks for something, just before a phase is reported.
pub type Asked =
  | behind_the_reports(Skew)
  | ahead(PhaseHours, Extra)
  | in_last_second
  | just_before_midnight

// A steady load, which is reported in two parts, and may follow a change of plan.
pub data Phase {
  hours: PhaseHours,
  extra: Extra,
  stops_at_midnight: Bool,
  cpu: LoadRoot,
  disk: LoadRoot,
  cut: Extra,
  plan: Plan?,
  asked: Asked,
}

pub type Phases = List<Phase> where it.size <= 10

// The phase that the database is closed before, counting back from the last.
pub type Closing = Int where 0 <= it <= 2

pub fn Phase.new(
  hours: PhaseHours,
  cpu: LoadRoot,
  disk: LoadRoot,
  extra: Extra = 7,
  stops_at_midnight: Bool = false,
  asked: Asked = :ahead(1, 1),
) -> Phase {
  Phase { hours, extra, stops_at_midnight, cpu, disk, cut: 1_000, plan: none, asked }
}

fn Phase.interval(self, start: Time) -> Interval {
  end = start + @hours * 3_600 + @extra

  // From idle to above every peak, and mostly near the small sizes' baselines.
  load = Load { cpu: @cpu * @cpu, disk: @disk * @disk }
  Interval {
    start,
    end: if @stops_at_midnight { min(end, (start / day + 1) * day) } else { end },
    load,
  }
}

fn Asked.time(self, next: Interval) -> Time {
  match self {
    :behind_the_reports(skew) => next.start - skew
    :ahead(hours, extra) => next.start + hours * 3_600 + extra
    :in_last_second => next.end - 1
    :just_before_midnight => (next.start / day + 1) * day - 1
  }
}

// A load that's the same every day. Each part of it has the time of day when it ends.
pub data Routine { parts: List<(Int, Load)> }

// Each day starts with `seconds` of the `busy` load.
pub fn daily_job(seconds: Int, busy: Load, otherwise: Load) -> Routine {
  Routine { parts: [(seconds, busy), (day, otherwise)] }
}

pub fn steady(load: Load) -> Routine { Routine { parts: [(day, load)] } }

pub fn Routine.intervals(self, from: Time, until: Time) -> List<Interval> {
  var intervals = List<Interval>(), start: Time = from
  for midnight in from - from % day..until by day {
    for (ends, load) in @parts {
      end = min(midnight + ends, until)
      if end <= start { continue }
      intervals.push(Interval { start, end, load })
      start = end
    }
  }

  intervals
}

// A real database's ledger and history.
pub data Running { ledger: Ledger, past: History = History.new() }

pub fn Running.new(plan: Plan, earliest: Time) -> Running {
  Running { ledger: Ledger(plan, earliest) }
}

pub fn Running.send(edit self, interval: Interval) {
  reports.apply(edit @ledger, edit @past, "db", interval)
}

// Sends the first part, then all of it, and then the first part again.
fn Running.send_in_parts(edit self, whole: Interval, cut: Int) {
  part = Interval { ..whole, end: min(whole.start + cut, whole.end) }
  for interval in [part, whole, part] { @send(interval) }
}

pub fn Running.run(edit self, routine: Routine, until: Time) {
  for interval in routine.intervals(@ledger.until, until) { @send(interval) }
}

pub fn Running.replay(self, question: Question) -> Comparison {
  replay.compare_sizes("db", Database { name: "shop", ledger: @ledger }, @past, question)
}

// Late on 29 January, so that most runs go on into another month.
const first_second = 28 * day + 80_000

// Sends the phases' load, but not their choices, and stops at `until` if that comes first.
pub fn after_phases(plan: Plan, phases: [Phase], until: Time? = none) -> Running {
  var database = Running(plan, first_second)
  for phase in phases {
    if database.ledger.until == until { break }
    whole = phase.interval(database.ledger.until)
    database.send_in_parts(
      Interval { ..whole, end: min(whole.end, until else whole.end) },
      phase.cut,
    )
  }

  database
}

// A real database and its model, which are sent the same load and the same choices.
pub data Twins { real: Running, model: Model, clock: Time = 0, sent_until: Time = first_second }

pub fn Twins.new(plan: Plan) -> Twins {
  Twins { real: Running(plan, first_second), model: Model { plan, until: first_second } }
}

// Makes the phase's choices in both, and sends its load to the real one. Returns what was sent.
pub fn Twins.ask_and_send(edit self, phase: Phase, closes: Bool) -> Interval {
  interval = phase.interval(@sent_until)
  @clock = max(@clock, phase.asked.time(interval))
  if phase.plan is some(plan) and @model.closes_at is none {
    @real.ledger.change_plan(plan, @clock)
    @model.choose(plan, @clock)
  }

  if closes {
    @real.ledger.close(@clock)
    @model.close(@clock)
  }

  @real.send_in_parts(interval, phase.cut)
  @sent_until = interval.end
  interval
}
