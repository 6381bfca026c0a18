// Explains differences in spending. A difference is the old module's figure less the ledger's.
import ./ledger { Refusal }
import ./old_budget { Posting }
import ./outcome { Outcome }
import ./terms { LineCode, OrderId, Request, Usd }

pub type Side = old_module | ledger

// A bill that only one side paid. A credit counts as the old module's, where it stays paid.
pub data OneSidedBill {
  row: Int,
  order: OrderId,
  amount: Usd,  // as the journal has it
  paid_by: Side,
  refusal: Refusal?,
  posting: Posting,
}

// Accounts for what a request added to the difference in total spending. A side that takes a bill
// pays all of it, so this is none unless just one side did.
pub fn one_sided_bill(outcome: Outcome) -> OneSidedBill? {
  claim (result?.difference() else 0)
    == paid(outcome.request, outcome.posting is :posted)
      - paid(outcome.request, outcome.verdict is :accepted(_))
      + refunded(outcome.request, outcome.verdict is not :refused(_) | :accepted(:late_credit))
  claim if result is some(bill) {
    bill.row == outcome.row and bill.order == outcome.order and bill.amount != 0
  }

  :partial_bill(amount, _) | :final_bill(amount, _) | :credit(amount, _) =
    outcome.request else return none
  if amount == 0 { return none }
  paid_by = try only_payer(outcome)
  OneSidedBill {
    row: outcome.row,
    order: outcome.order,
    amount,
    paid_by,
    refusal: outcome.verdict.refusal(),
    posting: outcome.posting,
  }
}

fn only_payer(outcome: Outcome) -> Side? {
  if outcome.request is :credit(_, _) {
    return if outcome.verdict is :refused(_) | :accepted(:late_credit) { none } else { :old_module }
  }

  match (outcome.posting is :posted, outcome.verdict is :accepted(_)) {
    (true, false) => :old_module
    (false, true) => :ledger
    else => none
  }
}

// A year's total spending on both sides. Nothing is proved about the C module, so its figure is
// checked against the bills when this is made.
pub type SpendingComparison {
  old_spent: Usd,
  new_spent: Usd,
  pub readonly one_sided_bills: List<OneSidedBill>,
}
  claim @old_spent - @new_spent == @one_sided_bills.sum(bill => bill.difference())

// Returns none if any of the difference is left unexplained.
pub fn SpendingComparison.checked(
  old_spent: Usd,
  new_spent: Usd,
  bills: [OneSidedBill],
) -> SpendingComparison? {
  claim (result is not none) == (old_spent - new_spent == bills.sum(bill => bill.difference()))

  explained = bills.sum(bill => if bill.paid_by is :ledger { -bill.amount } else { bill.amount })
  if old_spent - new_spent != explained { return none }
  SpendingComparison { old_spent, new_spent, one_sided_bills: bills }
}

// How much more of a bill the old module charged to a line than the ledger did.
pub data ChargeDifference { row: Int, order: OrderId, code: LineCode, amount: Usd }

// Whether both sides paid this bill, after disagreeing about its order. Without a disagreement,
// their charges only differ by rounding or by an excess.
pub fn compares_charges(outcome: Outcome) -> Bool {
  outcome.request is :partial_bill(_, _) | :final_bill(_, _)
    and outcome.verdict is :accepted(_)
    and outcome.posting is :posted
    and outcome.first_disagreement is not none
}

pub spec fn OneSidedBill.difference(self) -> Usd {
  if @paid_by is :old_module { @amount } else { -@amount }
}

spec fn paid(request: Request, is_accepted: Bool) -> Usd {
  if is_accepted and request is :partial_bill(amount, _) | :final_bill(amount, _) {
    amount
  } else {
    0
  }
}

spec fn refunded(request: Request, lowers_spending: Bool) -> Usd {
  if lowers_spending and request is :credit(amount, _) { amount } else { 0 }
}
