// A made-up phone company, whose billing system sometimes slips. It supplies the bills for the
// demo, the benchmark and the tests, and shares no arithmetic with the package.

import billpack { Bill, Layout, Lines, Section }
import random { Rng }

pub const layout = Layout {
  summary: [
    "account", "plan", "period_start", "issue_day", "due_day", "brought_forward", "paid",
    "monthly_fee", "call_count", "call_charges", "of_which_abroad", "data_cap", "data_charges",
    "subtotal", "tax", "total", "amount_due", "payment_slip",
  ],
  sections: [
    Section { name: "calls", columns: ["start", "number", "kind", "seconds", "charge", "so_far"] },
    Section { name: "data", columns: ["kilobytes", "charge", "left"] },
    Section { name: "payments", columns: ["amount"] },
  ],
}

const seconds_per_day = 86_400

type Kind = local | mobile | abroad | toll_free

data Contact { number: Int, kind: Kind }

pub type Carrier { rng: Rng, slip_chance: F64 }

// Each amount that's worked out is wrong with the given chance, and later sums use it as it stands.
pub fn bills(seed: Int, count: Size, slip_chance: F64 = 0.005) -> List<Bill> {
  var carrier = Carrier(seed, slip_chance)
  List.filled_by(count, _ => carrier.issue(carrier.rng.below(160)))
}

pub fn Carrier.new(seed: Int, slip_chance: F64) -> Carrier {
  Carrier { rng: random.new(seed), slip_chance }
}

pub fn Carrier.issue(edit self, call_count: Size) -> Bill {
  account = 40_000_000 + @rng.below(1_000_000)
  plan = @rng.below(2)
  issue_day = 19_000 + @rng.below(1_500)
  period_start = (issue_day - 30) * seconds_per_day
  data_cap = [2_000_000, 8_000_000][plan]
  calls = @calls(call_count, plan, period_start)
  sessions = @data_sessions(data_cap)
  var payments = Lines(1)
  for _ in 0..@rng.below(3) { payments.add([@rng.below(9_000)]) }

  brought_forward = @rng.below(20_000)
  paid = @worked_out(add_up(payments, line => line[0]))
  monthly_fee = [1_500, 2_999][plan]
  call_charges = @worked_out(add_up(calls, line => line[4]))
  abroad = @worked_out(add_up(calls, line => if line[2] == Int(Kind.abroad) { line[4] } else { 0 }))
  data_charges = @worked_out(add_up(sessions, line => line[1]))
  subtotal = @worked_out(monthly_fee + call_charges + data_charges)
  tax = @worked_out((subtotal * 825 + 5_000) / 10_000)
  total = @worked_out(subtotal + tax)
  amount_due = @worked_out(brought_forward - paid + total)
  summary: List<Int> = [
    account,
    plan,
    period_start,
    issue_day,
    issue_day + 21,
    brought_forward,
    paid,
    monthly_fee,
    call_count,
    call_charges,
    abroad,
    data_cap,
    data_charges,
    subtotal,
    tax,
    total,
    amount_due,
    @worked_out(amount_due),
  ]

  Bill { summary, sections: [calls, sessions, payments] }
}

fn Carrier.calls(edit self, count: Size, plan: Int, period_start: Int) -> Lines {
  friends = List.filled_by(8, _ => @contact())
  var lines = Lines(6), start = period_start, so_far = 0
  for _ in 0..count {
    contact = if @rng.chance(0.85) { friends[@rng.below(8)] } else { @contact() }
    start += @rng.below(30_000)
    seconds = if @rng.chance(0.05) { 0 } else { 1 + @rng.below(30 << @rng.below(7)) }
    charge = @worked_out(call_charge(plan, contact.kind, seconds))
    so_far = @worked_out(so_far + charge)
    lines.add([start, contact.number, Int(contact.kind), seconds, charge, so_far])
  }

  lines
}

fn Carrier.contact(edit self) -> Contact {
  kinds: [Kind; 8] = [:local, :local, :local, :mobile, :mobile, :mobile, :abroad, :toll_free]
  Contact { number: 2_000_000_000 + @rng.below(8_000_000_000), kind: kinds[@rng.below(8)] }
}

fn call_charge(plan: Int, kind: Kind, seconds: Int) -> Int {
  if seconds == 0 { return 0 }
  match kind {
    :local => (seconds + 59) / 60 * [5, 3][plan]
    :mobile => (max(seconds, 30) * [14, 11][plan] + 59) / 60
    :abroad => 25 + (seconds + 5) / 6 * [9, 7][plan]
    :toll_free => 0
  }
}

fn Carrier.data_sessions(edit self, data_cap: Int) -> Lines {
  var lines = Lines(3), left = data_cap
  for _ in 0..@rng.below(40) {
    kilobytes = 1 + @rng.below(1_000 << @rng.below(7))
    left = @worked_out(left - kilobytes)
    lines.add([kilobytes, @worked_out((kilobytes + 1_023) / 1_024 * 2), left])
  }

  lines
}

// Half of the slips are a single cent, which is the hardest kind to tell from rounding.
fn Carrier.worked_out(edit self, amount: Int) -> Int {
  if not @rng.chance(@slip_chance) { return amount }
  slip = if @rng.chance(0.5) { 1 } else { 1 + @rng.below(500) }
  if @rng.chance(0.5) { amount + slip } else { amount - slip }
}

fn add_up(lines: Lines, amount_on: fn([Int]) -> Int) -> Int {
  var total = 0
  for index in 0..lines.size { total += amount_on(lines.line(index)) }
  total
}
