// Takes a journal through both models, and notes what each did with every request.
import ./journal { Entry }
import ./ledger { Refusal }
import ./model { Model }
import ./old_budget { Posting }
import ./old_model { OldModel }
import ./steps { Code }
import ./terms { LineCode, OrderId, Request }

pub data Event {
  row: Int,
  year: Int,
  order: OrderId,
  request: Request,
  refusal: Refusal?,
  posting: Posting,
  effects: Map<LineCode, Effect>,
}

// What a request did to one line, in cents. A gain is a rise in available money.
pub data Effect {
  old_gain: Int,
  new_gain: Int,
  old_paid: Int,
  new_paid: Int,
  old_kept: Int,  // carried money that the old module released
  lapsed: Int,    // carried money that the ledger released, less what it took back
}

pub fn Event.is_agreed(self) -> Bool {
  if @request is :credit(_, _) { return @effects.all((_, effect) => effect.new_paid == 0) }
  if @refusal is none { @posting is :posted } else { @posting is not :posted | :posted_in_part }
}

// Whether the ledger paid some of a bill out of money that had been available.
pub fn Event.has_excess(self) -> Bool {
  @request is :final_bill(_, _) and @effects.any((_, effect) => effect.new_gain < 0)
}

// How many more cents the old module spent on this request than the ledger did, over all lines.
pub fn Event.extra_spending(self) -> Int {
  @effects.values().sum(effect => effect.old_paid - effect.new_paid)
}

pub fn events_of(entries: [Entry]) -> List<Event> {
  var events = List<Event>(), old_model = OldModel {}, model = Model {}, year = 0
  for at, entry in entries {
    (old_before, before) = (copy old_model, copy model)
    (answer, refusal) = (old_model.add(entry), model.add(entry))
    if entry is :year(number) { year = number }
    (:request(order, request), some(posting)) = (entry, answer) else continue

    var effects = Map<LineCode, Effect>()
    for line in Code.all.map(code => code.code()) {
      effects[line] = Effect {
        old_gain: old_model.available(line) - old_before.available(line),
        new_gain: model.available(line) - before.available(line),
        old_paid: old_before.unspent[line] - old_model.unspent[line],
        new_paid: spent(model, line) - spent(before, line),
        old_kept: old_model.kept[line] - old_before.kept[line],
        lapsed: lapsed(model, line) - lapsed(before, line),
      }
    }

    events.push(Event { row: at + 1, year, order, request, refusal, posting, effects })
  }

  events
}

fn spent(model: Model, line: LineCode) -> Int {
  model.cents.count(cent => cent.line == line and cent.is_spent)
}

fn lapsed(model: Model, line: LineCode) -> Int { model.lapsed.count(cent => cent.line == line) }
