// Compares the ledger with a slow model that follows each cent by itself, and keeps no totals.
import ./journal { Entry }
import ./ledger { Ledger, Refusal }
import ./steps { Step, each_journal }
import ./terms { InvoiceId, LineCode, OrderId, Request, Tolerance, Usd }

// One cent that an order has set aside or spent, with the year whose budget it came from.
pub data Cent {
  order: OrderId,
  line: LineCode,
  year: Int,
  is_spent: Bool = false,
  invoice: InvoiceId? = none,  // that it was spent on
}

// The cents that a final bill or a cancellation released, and the year in which it did.
pub data Closing { year: Int, cents: List<Cent> }

pub data Model {
  year: Int = 0,
  budgets: Map<LineCode, Int> = Map(),
  cents: List<Cent> = [],          // oldest first
  lapsed: List<Cent> = [],         // in this year
  spent_earlier: List<Cent> = [],  // in earlier years
  lines_of: Map<OrderId, List<LineCode>> = Map(),
  closed: Map<OrderId, Closing> = Map(),
  ordered: List<(OrderId, LineCode, Int)> = [],  // every order's amounts, amendments and excesses
  excesses: List<(OrderId, Int)> = [],
  tolerance: Tolerance = Tolerance {},
}

pub fn Model.available(self, line: LineCode) -> Int {
  (@budgets.get(line) else 0) - @cents.count(cent => cent.line == line and cent.year == @year)
}

pub fn Cent.is_held(self, order: OrderId, line: LineCode) -> Bool {
  @order == order and @line == line and not @is_spent
}

fn Cent.is_spent_on(self, order: OrderId, invoice: InvoiceId) -> Bool {
  @order == order and @invoice is some(paid) and Str(paid).equals_no_case_ascii(Str(invoice))
}

fn Model.held(self, order: OrderId, line: LineCode) -> Int {
  @cents.count(cent => cent.is_held(order, line))
}

fn Model.change(edit self, order: OrderId, changes: Map<LineCode, Usd>) {
  for line, change in changes {
    for _ in 0..change.units {
      if @available(line) <= 0 { fail Refusal.would_overdraw(line) }
      @cents.push(Cent { order, line, year: @year })
    }

    for _ in change.units..0 {
      newest = @cents.find_last_where(cent => cent.is_held(order, line))
        else fail Refusal.decrease_too_large(line)
      @release(newest)
    }

    @lines_of.get_or_insert(order, []).push_unique(line)
    @ordered.push((order, line, change.units))
  }
}

fn Model.release(edit self, at: Int) {
  cent = @cents.remove(at)
  if cent.year < @year { @lapsed.push(cent) }
}

fn Model.pay(edit self, order: OrderId, bill: Int, invoice: InvoiceId?, is_final: Bool) {
  if invoice is some(id) and (@spent_earlier + @cents).any(cent => cent.is_spent_on(order, id)) {
    fail Refusal.already_paid(id)
  }

  lines = @lines_of[order]
  held = lines.map(line => @held(order, line))
  left = held.sum()
  if bill > left and not is_final { fail Refusal.bill_too_large(Usd.units(left)) }
  if bill > left { @pay_excess(order, bill - left, invoice) }

  for at, cents in shared(min(bill, left), held) {
    for _ in 0..cents {
      oldest = @cents.find_where(cent => cent.is_held(order, lines[at])) else panic("overpaid")
      @cents[oldest].is_spent = true
      @cents[oldest].invoice = invoice
    }
  }
}

fn Model.pay_excess(edit self, order: OrderId, excess: Int, invoice: InvoiceId?) {
  lines = @lines_of[order]
  amounts = lines.map(
    line => @ordered.filter(each => each.0 == order and each.1 == line).sum(each => each.2)
  )
  earlier = @excesses.filter(each => each.0 == order).sum(each => each.1)
  tolerated =
    min(@tolerance.cap.units, (amounts.sum() - earlier) * @tolerance.percent.units / 100 / 100)
  if excess > tolerated - earlier {
    fail Refusal.bill_too_large(Usd.units(lines.sum(line => @held(order, line))))
  }

  @excesses.push((order, excess))
  for at, cents in shared(excess, amounts) {
    for _ in 0..cents {
      if @available(lines[at]) <= 0 { fail Refusal.would_overdraw(lines[at]) }
      @cents.push(Cent { order, line: lines[at], year: @year, is_spent: true, invoice })
    }

    @ordered.push((order, lines[at], cents))
  }
}

fn Model.credit(edit self, order: OrderId, credit: Int, invoice: InvoiceId) {
  lines = @lines_of[order]
  paid = lines.map(
    line => (@spent_earlier + @cents).count(
      cent => cent.line == line and cent.is_spent_on(order, invoice)
    )
  )
  if paid.sum() == 0 { fail Refusal.not_paid(invoice) }
  if credit > paid.sum() {
    fail Refusal.credit_too_large(Usd.units(paid.sum()), invoice)
  }

  for at, cents in shared(credit, paid) {
    for _ in 0..cents { @refund_cent(order, lines[at], invoice) }
  }
}

fn Model.refund_cent(edit self, order: OrderId, line: LineCode, invoice: InvoiceId) {
  if @spent_earlier.find_where(cent => cent.line == line and cent.is_spent_on(order, invoice))
      is some(at) {
    @lapsed.push(@spent_earlier.remove(at))
    return
  }

  newest = @cents.find_last_where(cent => cent.line == line and cent.is_spent_on(order, invoice))
    else panic("the line paid more than this")
  @cents[newest].is_spent = false
  @cents[newest].invoice = none
  if @closed.has(order) { @release(newest) }
}

// A cent that lapsed this year comes back as it was. Any other has to be one of this year's.
fn Model.reopen(edit self, order: OrderId) {
  closing = @closed.swap_remove(order) else fail Refusal.not_closed
  for cent in closing.cents {
    if closing.year == @year and cent.year < @year {
      at = @lapsed.find(cent) else panic("the cent didn't lapse")
      @cents.insert(0, @lapsed.remove(at))
    } else {
      @cents.push(Cent { ..cent, year: @year })
    }
  }

  for line in @lines_of[order] {
    has_given = @cents.any(cent => cent.is_held(order, line) and cent.year == @year)
    if has_given and @available(line) < 0 { fail Refusal.would_overdraw(line) }
  }
}

// Each cent goes to the line that's furthest below its exact share.
fn shared(cents: Int, weights: [Int]) -> List<Int> {
  whole = weights.sum()
  var given = List.filled(weights.size, 0)
  for _ in 0..cents {
    var chosen = 0
    for at in 1..weights.size {
      if cents * weights[at] - given[at] * whole > cents * weights[chosen] - given[chosen] * whole {
        chosen = at
      }
    }

    given[chosen] += 1
  }

  given
}

// May be left half done if it fails.
fn Model.carry_out(edit self, order: OrderId, request: Request) {
  if request is :place(_) {
    if @lines_of.has(order) { fail Refusal.number_in_use }
  } else {
    if not @lines_of.has(order) { fail Refusal.no_such_order }
    if @closed.has(order) and request is not :credit(_, _) | :reopen { fail Refusal.already_closed }
  }

  match request {
    :place(changes) | :amend(changes) => @change(order, changes)
    :partial_bill(amount, invoice) | :final_bill(amount, invoice) =>
      @pay(order, amount.units, invoice, is_final: request is :final_bill(_, _))
    :credit(amount, invoice) => @credit(order, amount.units, invoice)
    :reopen => @reopen(order)
  }

  if request is :final_bill(_, _) {
    var cents = List<Cent>()
    while @cents.find_where(cent => cent.order == order and not cent.is_spent) is some(at) {
      cents.push(@cents[at])
      @release(at)
    }

    @closed[order] = Closing { year: @year, cents }
  }
}

fn Model.apply(edit self, order: OrderId, request: Request) -> Refusal? {
  var next = copy self
  next.carry_out(order, request) catch refusal { return refusal }
  self = next
  none
}

fn Model.start_next_year(edit self) {
  @year += 1
  @budgets.clear()
  @lapsed.clear()
  @spent_earlier += @cents.filter(cent => cent.is_spent)
  @cents.retain(cent => not cent.is_spent)
}

// Returns the reason if the entry is a request that's refused.
pub fn Model.add(edit self, entry: Entry) -> Refusal? {
  match entry {
    :year(_) => @start_next_year()
    :line(_, _, _) => {}
    :budget(line, change) => @budgets.get_or_insert(line, 0) += change.units
    :request(order, request) => return @apply(order, request)
    :tolerance(tolerance) => @tolerance = tolerance
  }

  none
}

// Leaves out each order that would end the replay. One that reuses a refused order's number stays.
pub fn without_reused_numbers(entries: [Entry]) -> List<Entry> {
  var model = Model {}, kept = List<Entry>()
  for entry in entries {
    if model.add(entry) != :number_in_use { kept.push(entry) }
  }

  kept
}

test "the ledger agrees with a model that follows every cent" (steps: List<Step>, seed: u32) {
  var ledger = Ledger.new(), model = Model {}
  for entry in each_journal(steps, seed) {
    refusal = model.add(entry)
    match entry {
      :year(_) => ledger.start_next_year()
      :line(code, _, _) => ledger.set_budget(code, 0)
      :budget(code, change) => ledger.set_budget(code, ledger.lines[code].budget + change)
      :request(order, request) => expect ledger.apply(order, request).refusal() == refusal
      :tolerance(tolerance) => ledger.set_tolerance(tolerance)
    }

    for code, line in ledger.lines {
      cents = model.cents.filter(cent => cent.line == code)
      expect line.available().units == model.available(code)
      expect line.spent.units == cents.count(cent => cent.is_spent)
      expect line.committed.units == cents.count(cent => not cent.is_spent)
      expect line.carried.units == cents.count(cent => cent.year < model.year)
      expect line.lapsed.units == model.lapsed.count(cent => cent.line == code)
    }
  }
}
