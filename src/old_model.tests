// A plain model of the old module, with the five habits that legacy/budget.h lists. Unlike the C,
// it keeps no running total of what's encumbered, and it knows which money is from earlier years.
import ./journal { Entry }
import ./old_budget { Posting }
import ./terms { LineCode, OrderId, Request, Usd }

pub data OldModel {
  unspent: Map<LineCode, Int> = Map(),  // in cents, including what's encumbered
  held: Map<OrderId, Map<LineCode, Int>> = Map(),
  closed: List<OrderId> = [],
  carried: Map<OrderId, Map<LineCode, Int>> = Map(),  // the part of `held` from earlier years
  kept: Map<LineCode, Int> = Map(),                   // all the carried money that it has released
}

fn OldModel.encumbered(self, line: LineCode) -> Int {
  @held.values().sum(shares => shares.get(line) else 0)
}

pub fn OldModel.available(self, line: LineCode) -> Int { @unspent[line] - @encumbered(line) }

// Returns none unless the entry is a request.
pub fn OldModel.add(edit self, entry: Entry) -> Posting? {
  match entry {
    :year(_) => {
      for line in @unspent.keys() { @unspent[line] = @encumbered(line) }  // habit 5
      @carried = @held
    }
    :line(line, _, _) => (@unspent[line], @kept[line]) = (0, 0)
    :budget(line, change) => @unspent[line] += change.units
    :request(order, request) => return @post(order, request)
    :tolerance(_) => {}
  }

  none
}

fn OldModel.post(edit self, order: OrderId, request: Request) -> Posting {
  if request is not :place(_) | :credit(_, _) | :reopen {
    if not @held.has(order) { return :no_such_order }
    if @closed.has(order) { return :already_closed }
  }

  match request {
    :place(shares) => return @place(order, shares)
    :amend(changes) => return @amend(order, changes)
    :credit(_, _) => return :takes_no_credits
    :reopen => return :never_reopens
    :partial_bill(amount, _) => @pay(order, amount.units)
    :final_bill(amount, _) => {
      @pay(order, amount.units)
      @held[order].clear()
      @release_carried(order)
      @closed.push(order)
    }
  }

  :posted
}

fn OldModel.place(edit self, order: OrderId, shares: Map<LineCode, Usd>) -> Posting {
  if @held.has(order) { return :number_in_use }
  fitting = shares.filter((line, share) => share.units <= @available(line))  // habit 1
  if fitting.is_empty() { return :no_funds }
  @held[order] = Map.of_pairs(fitting.map((line, share) => (line, share.units)))
  if fitting.size == shares.size { :posted } else { :posted_in_part }
}

fn OldModel.amend(edit self, order: OrderId, changes: Map<LineCode, Usd>) -> Posting {
  var shares = copy @held[order]
  for line, change in changes { shares.get_or_insert(line, 0) += change.units }  // habit 2
  if shares.any((_, cents) => cents < 0) { return :decrease_too_large }
  @held[order] = shares
  @release_carried(order)
  :posted
}

// This year's money is given up first, so carried money only goes if the order can't cover it.
fn OldModel.release_carried(edit self, order: OrderId) {
  edit carried = @carried.get(order) else return
  for line, edit cents in carried {
    left = min(cents, @held[order].get(line) else 0)
    @kept[line] += cents - left
    cents = left
  }
}

fn OldModel.pay(edit self, order: OrderId, bill: Int) {
  shares = copy @held[order]
  whole = i128(max(shares.values().sum(), 1))
  var parts = Map.of(shares.keys(), line => (line, Int(i128(bill) * shares[line] / whole)))

  // Habit 4. If nothing is left of the order, its first line pays the whole bill.
  last = shares.filter((_, cents) => cents > 0).keys().last() else shares.keys()[0]
  odd_cents = bill - parts.values().sum()
  parts[last] += odd_cents
  for line, part in parts {
    @unspent[line] -= part  // habit 3
    @held[order][line] = max(shares[line] - part, 0)
    if edit @carried.get(order) is some(carried) and edit carried.get(line) is some(cents) {
      cents = max(cents - part, 0)  // The oldest money is spent first.
    }
  }
}
