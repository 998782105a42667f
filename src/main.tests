// Scenes run the real main on a simulated network, disk and clock.
import server/scenarios
import ./account { joined, signed_in }  // so that stet eval has them
import ./claims
import ./counts
import ./helpers { Buyer, Garden }
import ./verdicts

// Starts the server and runs a scene. Put any settings that the server needs here, as in "LIMIT=5".
pub fn play(scene: fn()) {
  settings: [Str] = [
    "ADMIN_EMAIL=manager@example.com",
    "ADMIN_PASSWORD=a-password",
    "SMTP={scenarios.mail_relay_address("smtp")}",
    "MAIL_FROM=app@example.com",
    "SITE_URL=https://app.example",
  ]

  scenarios.run(main, settings: settings, scene)
}

// ## A season, beside a plain model
// The model is worked out from the brief, and shares no code with the server.

type Nursery = Int where 0 <= it <= 3
type Lost = Int where 0 <= it <= 7
type Action = report(Lost) | take_back | make_claim | withdraw | send_back | confirm | replace

data Row {
  seeds: Int,
  count: Int? = none,
  has_claim: Bool = false,
  granted: Int? = none,
  is_replaced: Bool = false,
}

// Counts up to the guarantee of 85%, one seedling at a time.
fn missing(row: Row) -> Int {
  var extra = 0
  while ((row.count else row.seeds) + extra) * 100 < row.seeds * 85 { extra += 1 }
  extra
}

fn fair_grant(rows: [Row], claimant: Nursery) -> Int? {
  var reports = 0, seeds = 0, seedlings = 0
  for i, row in rows {
    if i == claimant { continue }
    seedlings += row.count else continue
    seeds += row.seeds
    reports += 1
  }

  if reports < 2 { return none }
  short = missing(rows[claimant])
  if seedlings * 100 < seeds * 85 { short } else { short - short / 2 }
}

// Returns the nursery's row after an action, or none if that should be refused.
fn modeled(rows: [Row], nursery: Nursery, action: Action) -> Row? {
  row = rows[nursery]
  is_open = row.has_claim and row.granted is none
  match action {
    :report(lost) if not row.has_claim => Row { ..row, count: row.seeds - lost }
    :take_back if not row.has_claim => Row { ..row, count: none }
    :make_claim if not row.has_claim and missing(row) > 0 => Row { ..row, has_claim: true }
    :withdraw | :send_back if is_open => Row { ..row, has_claim: false }
    :confirm if is_open => Row { ..row, granted: try fair_grant(rows, nursery) }
    :replace if row.granted is not none and not row.is_replaced => Row { ..row, is_replaced: true }
    else => none
  }
}

fn perform(garden: Garden, buyer: Buyer, action: Action) {
  match action {
    :report(lost) => buyer.reports(buyer.sees().figures.seeds - lost)
    :take_back => buyer.client.send(Server.counts.take_back(buyer.seen()))
    :make_claim => buyer.claims()
    :withdraw => buyer.client.send(Server.claims.withdraw(buyer.seen()))
    :send_back => garden.manager.send(Server.verdicts.send_back(buyer.seen(), :recount))
    :confirm => garden.confirm(buyer.id)
    :replace => garden.manager.send(Server.verdicts.mark_replaced(buyer.id))
  }
}

// Random steps seldom get as far as a verdict. So a season opens with some counts and claims, and
// closes with an attempt to settle each claim.
test "a season's refusals and grants are those of a plain model" (
  first_losses: [Lost?; 4],
  middle: List<(Nursery, Action)>,
) with scenarios {
  set_time_limit(5m)
  var steps = List<(Nursery, Action)>()
  for nursery, lost in first_losses {
    steps.extend([(nursery, :report(lost else continue)), (nursery, :make_claim)])
  }

  steps.extend(middle[..min(middle.size, 30)])
  for nursery in 0..4 { steps.extend([(nursery, :confirm), (nursery, :replace)]) }
  play(() => {
    garden = Garden()
    buyers = [
      garden.sell("ann", 7), garden.sell("bo", 20), garden.sell("cy", 21), garden.sell("di", 40),
    ]
    var rows = [7, 20, 21, 40].map(seeds => Row { seeds })
    for (nursery, action) in steps {
      expected = modeled(rows, nursery, action)
      expect (perform(garden, buyers[nursery], action) fails e and e.kind is :invalid)
        == (expected is none)
      if expected is some(row) { rows[nursery] = row }

      for i, buyer in buyers {
        (seen, row) = (buyer.sees(), rows[i])
        expect seen.figures.seedlings == row.count and seen.verdict?.seeds == row.granted
        is_waiting = row.has_claim and row.granted is none and fair_grant(rows, i) is none
        expect (seen.status is :waiting) == is_waiting
          and (seen.status is :replaced) == row.is_replaced
      }
    }
  })
}
