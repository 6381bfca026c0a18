// Compares the ledger with a slow model that follows each cent by itself, and keeps no totals.
import ./ledger { Ledger }
import ./steps { Code, Step, opening_cents }
import ./terms { LineCode, OrderId, Request, Usd }

// One cent that an order has set aside or spent, with the year whose budget it came from.
data Cent { order: OrderId, line: LineCode, year: Int, is_spent: Bool = false }

type Model {
  year: Int = 0,
  budgets: Map<LineCode, Int> = Map(),
  cents: List<Cent> = [],  // oldest first
  lines_of: Map<OrderId, List<LineCode>> = Map(),
  closed: List<OrderId> = [],
}

fn Model.available(self, line: LineCode) -> Int {
  (@budgets.get(line) else 0) - @cents.count(cent => cent.line == line and cent.year == @year)
}

fn Cent.is_held(self, order: OrderId, line: LineCode) -> Bool {
  @order == order and @line == line and not @is_spent
}

fn Model.held(self, order: OrderId, line: LineCode) -> Int {
  @cents.count(cent => cent.is_held(order, line))
}

fn Model.change(edit self, order: OrderId, changes: Map<LineCode, Usd>) -> Bool {
  for line, change in changes {
    for _ in 0..change.units {
      if @available(line) <= 0 { return false }
      @cents.push(Cent { order, line, year: @year })
    }

    for _ in change.units..0 {
      newest = @cents.find_last_where(cent => cent.is_held(order, line)) else return false
      _ = @cents.remove(newest)
    }

    @lines_of.get_or_insert(order, []).push_unique(line)
  }

  true
}

fn Model.pay(edit self, order: OrderId, bill: Int) -> Bool {
  lines = @lines_of[order]
  held = lines.map(line => @held(order, line))
  whole = held.sum()
  if bill > whole { return false }

  // Each cent goes to the line that's furthest below its exact share.
  var paid = List.filled(lines.size, 0)
  for _ in 0..bill {
    var chosen = 0
    for at in 1..lines.size {
      if bill * held[at] - paid[at] * whole > bill * held[chosen] - paid[chosen] * whole {
        chosen = at
      }
    }

    paid[chosen] += 1
    oldest = @cents.find_where(cent => cent.is_held(order, lines[chosen])) else panic("overpaid")
    @cents[oldest].is_spent = true
  }

  true
}

// Returns the model after the request, or none if it's refused.
fn Model.after(self, order: OrderId, request: Request) -> Model? {
  if @closed.has(order) or @lines_of.has(order) == (request is :place(_)) { return none }
  var next = copy self
  is_done = match request {
    :place(changes) | :amend(changes) => next.change(order, changes)
    :partial_bill(amount) | :final_bill(amount) => next.pay(order, amount.units)
  }

  if request is :final_bill(_) {
    next.cents.retain(cent => cent.order != order or cent.is_spent)
    next.closed.push(order)
  }

  if is_done { next } else { none }
}

fn set_budget(edit ledger: Ledger, edit model: Model, code: Code, cents: Int) {
  ledger.set_budget(code.code(), Usd.units(cents))
  model.budgets[code.code()] = cents
}

test "the ledger agrees with a model that follows every cent" (steps: List<Step>) {
  var ledger = Ledger.new(), model = Model {}
  for code in Code.all { set_budget(edit ledger, edit model, code, opening_cents) }
  for step in steps {
    match step {
      :budget(code, cents) => set_budget(edit ledger, edit model, code, opening_cents + cents)
      :cut(code, cents) => set_budget(edit ledger, edit model, code, cents)
      :next_year => {
        ledger.start_next_year()
        model.year += 1
        model.budgets.clear()
        model.cents.retain(cent => not cent.is_spent)
      }
      else => {
        (order, request) = step.request() else panic("the other steps are requests")
        next = model.after(order, request)
        expect (ledger.apply(order, request) is none) == (next is not none)
        if next is some(accepted) { model = copy accepted }
      }
    }

    for code, line in ledger.lines {
      cents = model.cents.filter(cent => cent.line == code)
      expect line.available().units == model.available(code)
      expect line.spent.units == cents.count(cent => cent.is_spent)
      expect line.committed.units == cents.count(cent => not cent.is_spent)
      expect line.carried.units == cents.count(cent => cent.year < model.year)
    }
  }
}
