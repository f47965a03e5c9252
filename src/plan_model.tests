// Finds the best plan slowly, by the rules in NOTES.md. It ranks every delay of every set of bills,
// and doesn't assume that a longer delay does more.
import time
import ./model { Line, Model, WorstPayment, shown }
import ./move_model { ModelMove, lowest }

// A move, with what it changes on each day. `pushed` is what it takes past the last of them, in
// cents, and `is_covered` is whether each of those payments is covered.
data Effect { move: ModelMove, changes: List<Int>, pushed: Int, is_covered: Bool, on_paydays: Int }

fn alone(model: Model, line: Size) -> Model {
  Model { ..model, cash: 0, lines: [model.lines[line]] }
}

// `later_pay` is the worst case's pay after the plan's last day.
fn effect_of(move: ModelMove, model: Model, paydays: [Int], later_pay: [WorstPayment]) -> Effect {
  (days, most) = (model.forecast_days(), model.lines[move.line].most)
  (was, now) = (alone(model, move.line), alone(move.after, move.line))
  (before, after, landings) = (was.worst(days), now.worst(days), now.worst_payments(days))
  Effect {
    move,
    changes: List.filled_by(days, day => after[day] - before[day]),
    pushed: (was.worst_payments(days).size - landings.size) * most,
    is_covered: move.pushed(model, days)
      .all(day => later_pay.filter(pay => pay.day <= day).sum(pay => pay.cents) >= most),
    on_paydays: landings.count(payment => paydays.has(payment.day)),
  }
}

// Lists the plans that add up to three moves of later bills to `chosen`, as positions in `effects`.
fn plans_from(chosen: List<Int>, effects: [Effect]) -> List<List<Int>> {
  var plans: List<List<Int>> = [chosen]
  if chosen.size == 3 { return plans }
  for index, effect in effects {
    if chosen.all(earlier => effects[earlier].move.line < effect.move.line) {
      plans.append(plans_from(chosen + [index], effects))
    }
  }

  plans
}

pub fn best_moves(model: Model) -> List<ModelMove> {
  days = model.forecast_days()
  (worst, paydays) = (model.worst(days), move_model.paydays_of(model, days))
  later_pay = model.worst_payments(days + 40).filter(due => due.day >= days and due.cents > 0)
  effects = List
    .filled_by(model.lines.size, line => line)
    .flat_map(line => move_model.allowed_moves(Model { ..model, days }, line))
    .map(move => effect_of(move, model, paydays, later_pay))

  plans = plans_from([], effects)
  best = plans.min_by(plan => {
    var steps = List.filled_by(days, day => worst[day] + plan.sum(at => effects[at].changes[day]))
    if not plan.all(at => effects[at].is_covered) {
      steps[days - 1] -= plan.sum(at => effects[at].pushed)
    }

    low = lowest(steps)
    delays = plan.map(at => effects[at].move.delay)
    (
      (max(model.cushion - low, 0), plan.size, -low),
      (plan.sum(at => effects[at].on_paydays), delays.sum()),
      (plan.map(at => effects[at].move.line), delays),
    )
  }) else panic("one plan has no moves")

  best.map(at => effects[at].move)
}

// `after` is the budget with all the moves written into it, and `lines` is the plan in words.
pub data ModelPlan { moves: List<ModelMove>, after: Model, lines: List<Text> }

pub fn with_moves(model: Model, moves: [ModelMove]) -> Model {
  var after = copy model
  for move in moves {
    pushed_to = move.pushed(model, model.forecast_days()).min()
    after.lines[move.line] = Line { ..move.after.lines[move.line], pushed_to }
  }

  after
}

pub fn best_plan(model: Model) -> ModelPlan {
  (moves, days) = (best_moves(model), model.forecast_days())
  after = with_moves(model, moves)
  var lines = moves.map(move => {
    day = time.days_between(model.start, move.was_due)
    name = model.lines[move.line].name
    line = "Move {name} from {model.day_name(day)} to {model.day_name(day + move.delay)}."
    if after.lines[move.line].until is some(until) and model.lines[move.line].until != until {
      "{line} Change its 'until' to {until}."
    } else {
      line
    }
  })

  worst = after.worst(days)
  if not moves.is_empty() {
    lines.push(
      "The lowest point rises from {shown(lowest(model.worst(days)))} to {shown(lowest(worst))}."
    )
  }

  var first = 0
  for run in worst.chunks_by(cents => cents < model.cushion) {
    (shortfall, next) = (model.cushion - lowest(run), first + run.size)
    need = "Bring in {shown(shortfall)} by {model.day_name(first)}."
    if shortfall > 0 and next < days {
      lines.push("{need} You can pay it back on {model.day_name(next)}.")
    } else if shortfall > 0 {
      lines.push("{need} You can't pay it all back by {model.day_name(days - 1)}.")
    }

    first = next
  }

  if lines.is_empty() { lines.push("Nothing needs to change.") }
  ModelPlan { moves, after, lines }
}
