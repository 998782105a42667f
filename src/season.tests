// Generated seasons, beside a plain model. The model is worked out from the brief and NOTES.md, and
// shares no code with the server.
import calls { Edit, Seen }
import test_tabs { css }
import server/scenarios { TestClient }
import ../share/guarantee { Award, Guarantee }
import ./account
import ./batches { BatchDetails }
import ./claims
import ./comparison { Comparison }
import ./counts
import ./deliveries { Correction }
import ./delivery { DeliveryId, Step }
import ./helpers { add_batch, add_nursery, day, invited, send_seeds, signed_in, table_in }
import ./home
import ./main { play }
import ./nurseries
import ./people
import ./shown { Figures, ShownDelivery, Status, Totals }
import ./verdicts { Proposal }

type Batch = Int where 0 <= it <= 1
type Nursery = Int where 0 <= it <= 3
type Sent = Int where 7 <= it <= 40
type Lost = Int where -1 <= it <= 7  // With -1, more came up than were sent.

type Alias = Int where 0 <= it <= 2

const aliases: List<Text> = ["Garden manager", "ann", "Zul"]

const nursery_names: List<Text> = ["North", "East", "South", "West"]

// Each buyer starts out at the nursery that has their number.
type Person = buyer(Nursery) | clerk | manager

type Action =
  | record(Sent)
  | correct(Sent)
  | remove
  | set_guarantee(Guarantee)
  | move_here(buyer: Nursery)
  | rename(Alias)
  | report(Lost)
  | take_back
  | make_claim
  | withdraw
  | send_back
  | advance
  | confirm
  | replace

// If nobody is named, it's tried by someone whose job it is.
data Turn { batch: Batch, nursery: Nursery, action: Action, by: Person? = none }

// ## The model

data Row {
  seeds: Int,
  count: Int? = none,
  has_claim: Bool = false,
  advance: Int? = none,
  granted: Int? = none,
  granted_on: Comparison? = none,
  rested_on: Map<Int, (Int, Int)> = Map(),
  is_replaced: Bool = false,
}

data Model {
  guarantees: List<Int> = [85, 85],
  workplaces: List<Int> = [0, 1, 2, 3],
  rows: Map<(Int, Int), Row> = Map(),     // by batch and nursery
  removed: Map<(Int, Int), Row> = Map(),  // as they last were, until they're recorded again
  names: List<Text> = ["ann", "bo", "cy", "di", "clerk", "Garden manager"],
  authors: Map<(Int, Int), List<Text>> = Map(),  // of each change to a delivery, even if it's gone
}

fn Row.owed(self) -> Int {
  granted = @granted else return 0
  if @is_replaced { 0 } else { granted - (@advance else 0) }
}

// Their place in `Model.names`.
fn Person.number(self) -> Int {
  match self {
    :buyer(number) => number
    :clerk => 4
    :manager => 5
  }
}

type Refusal = forbidden | not_found | invalid

fn Model.ever_recorded(self) -> List<(Int, Int)> { @rows.keys() + @removed.keys() }

// Counts up to the guarantee, one seedling at a time.
fn Model.missing(self, batch: Int, row: Row) -> Int {
  var extra = 0
  while ((row.count else row.seeds) + extra) * 100 < row.seeds * @guarantees[batch] { extra += 1 }
  extra
}

fn Model.others(self, batch: Int, claimant: Int) -> Comparison {
  var reports = 0, seeds = 0, seedlings = 0
  for key, row in @rows {
    if key.0 != batch or key.1 == claimant { continue }
    seedlings += row.count else continue
    seeds += row.seeds
    reports += 1
  }

  award = if seedlings * 100 < seeds * @guarantees[batch] { Award.full } else { :half }
  Comparison { reports, seeds, seedlings, award: if reports < 2 { none } else { award } }
}

fn Model.seeds_to_come(self, batch: Int, claimant: Int) -> Int {
  @rows
    .filter((key, row) => key.0 == batch and key.1 != claimant and row.count is none)
    .values()
    .sum(it => it.seeds)
}

// Tries every number of seedlings that could still be reported.
fn Model.could_change(self, batch: Int, claimant: Int) -> Bool {
  (others, to_come) = (@others(batch, claimant), @seeds_to_come(batch, claimant))
  award = others.award else return false
  for seedlings in others.seedlings..=others.seedlings + to_come {
    is_poor = seedlings * 100 < (others.seeds + to_come) * @guarantees[batch]
    if is_poor != (award is :full) { return true }
  }

  false
}

// The seeds and seedlings of each other nursery that has counted.
fn Model.other_reports(self, batch: Int, claimant: Int) -> Map<Int, (Int, Int)> {
  var reports = Map<Int, (Int, Int)>()
  for key, row in @rows {
    if key.0 == batch and key.1 != claimant and row.count is some(count) {
      reports[key.1] = (row.seeds, count)
    }
  }

  reports
}

// How many of the reports that a verdict rested on are now different, or gone.
fn Model.changed_reports(self, batch: Int, claimant: Int, row: Row) -> Int {
  now = @other_reports(batch, claimant)
  row.rested_on.count((nursery, was) => now.get(nursery) != was)
}

fn Model.status(self, batch: Int, nursery: Int, row: Row) -> Status {
  if @removed.has((batch, nursery)) { return :removed }
  if row.is_replaced { return :replaced }
  if row.granted is not none { return :owed }
  if row.has_claim {
    return if @others(batch, nursery).award is none { :waiting } else { :ready }
  }

  if row.count is none { return :to_count }
  if @missing(batch, row) > 0 { :short } else { :met }
}

fn Model.person_for(self, turn: Turn) -> Person {
  turn.by else match turn.action {
    :report(_) | :take_back | :make_claim | :withdraw =>
      :buyer(@workplaces.find(turn.nursery) else turn.nursery)
    :move_here(_) | :send_back | :advance | :confirm => :manager
    else => :clerk
  }
}

fn Model.check_allowed(self, turn: Turn, person: Person) {
  match turn.action {
    :report(_) | :take_back | :make_claim | :withdraw => {
      if not @rows.has((turn.batch, turn.nursery)) { fail Refusal.not_found }
      :buyer(number) = person else fail Refusal.forbidden
      if @workplaces[number] != turn.nursery { fail Refusal.not_found }
    }
    :move_here(_) | :send_back | :advance | :confirm => if person is not :manager {
      fail Refusal.forbidden
    }
    :rename(_) => {}
    else => if person is :buyer(_) { fail Refusal.forbidden }
  }
}

fn Model.apply(edit self, turn: Turn, person: Person) {
  @check_allowed(turn, person)
  key: (Int, Int) = (turn.batch, turn.nursery)
  was = copy @rows.get(key)
  match turn.action {
    :move_here(buyer) => @workplaces[buyer] = turn.nursery
    :rename(alias) => @names[person.number()] = aliases[alias]
    :set_guarantee(percent) => {
      is_sent = @rows.any((other, _) => other.0 == turn.batch)
      if is_sent and percent != @guarantees[turn.batch] { fail Refusal.invalid }
      @guarantees[turn.batch] = percent
    }
    :record(seeds) => {
      if @rows.has(key) { fail Refusal.invalid }
      @rows[key] = Row { seeds }
      _ = @removed.swap_remove(key)
    }
    :remove if @rows.get(key) is some(row) and row.count is none => {
      @removed[key] = row
      _ = @rows.swap_remove(key)
    }
    else => {
      row = @rows.get(key) else fail Refusal.not_found
      next = @changed(row, turn) else fail Refusal.invalid
      if (next.advance else 0) > @missing(turn.batch, next) { fail Refusal.invalid }
      @rows[key] = next
    }
  }

  if @rows.get(key) != was {
    @authors.get_or_insert(key, []).push(@names[person.number()])
  }
}

// Returns the row after an action, or none if that should be refused.
fn Model.changed(self, row: Row, turn: Turn) -> Row? {
  (is_open, short) = (row.has_claim and row.granted is none, @missing(turn.batch, row))
  match turn.action {
    :correct(seeds) if row.count is none => Row { ..row, seeds }
    :report(lost) if not row.has_claim and lost >= 0 => Row { ..row, count: row.seeds - lost }
    :take_back if not row.has_claim => Row { ..row, count: none }
    :make_claim if not row.has_claim and short > 0 => Row { ..row, has_claim: true }
    :withdraw | :send_back if is_open => Row { ..row, has_claim: false }
    :advance if is_open and row.advance is none => Row { ..row, advance: short - short / 2 }
    :confirm if is_open => {
      others = @others(turn.batch, turn.nursery)
      award = try others.award
      granted = if award is :full { short } else { short - short / 2 }
      Row {
        ..row,
        granted,
        is_replaced: granted <= (row.advance else 0),
        granted_on: others,
        rested_on: @other_reports(turn.batch, turn.nursery),
      }
    }
    :replace if row.granted is not none and not row.is_replaced => Row { ..row, is_replaced: true }
    else => none
  }
}

// ## The server

data Season {
  manager: TestClient,
  clerk: TestClient,
  buyers: List<(TestClient, Text)>,
  batches: List<Text>,
  nurseries: List<Text>,
}

fn Season.new() -> Season {
  manager = signed_in("manager")
  nurseries = nursery_names.map(name => add_nursery(manager, name))
  var buyers = List<(TestClient, Text)>()
  for i, name in ["ann", "bo", "cy", "di"] { buyers.push(invited(name, nursery_id: nurseries[i])) }
  batches = ["SG-0", "SG-1"].map(code => add_batch(manager, code))
  Season { clerk: invited("clerk", :clerk).0, manager, buyers, batches, nurseries }
}

// The figures come from the model and not from a screen, so a call only works if the server agrees.
fn Season.figures(self, model: Model, batch: Int, nursery: Int) -> Figures {
  row = model.rows.get((batch, nursery))
    else model.removed.get((batch, nursery))
    else Row { seeds: 7 }
  id = DeliveryId { batch: @batches[batch], nursery: @nurseries[nursery] }
  revision = model.authors.get((batch, nursery))?.size else 0
  Figures {
    id,
    revision,
    seeds: row.seeds,
    guarantee: model.guarantees[batch],
    seedlings: row.count,
  }
}

fn Season.perform(self, model: Model, turn: Turn, person: Person, figures: Figures) {
  client = match person {
    :buyer(number) => @buyers[number].0
    :clerk => @clerk
    :manager => @manager
  }

  (id, seen) = (figures.id, Seen.of(figures))
  match turn.action {
    :record(seeds) => _ = send_seeds(client, id.batch, id.nursery, seeds)
    :correct(seeds) => {
      was = Correction {
        revision: figures.revision,
        seeds: figures.seeds,
        sent_on: day("2027-01-04"),
      }

      _ = client.send(Server.deliveries.correct(id, Edit.of(was, Correction { ..was, seeds })))
    }
    :remove => client.send(Server.deliveries.remove(seen))
    :set_guarantee(percent) => {
      was = BatchDetails {
        code: "SG-{turn.batch}",
        variety: "Deli × AVROS",
        guarantee: figures.guarantee,
      }

      _ = client.send(Server.batches.update(id.batch, Edit.of(was, BatchDetails {
        ..was,
        guarantee: percent,
      })))
    }
    :move_here(buyer) => client.send(Server.people.move_buyer(@buyers[buyer].1, id.nursery))
    :rename(alias) =>
      _ = client.send(Server.account.rename(Edit.of(model.names[person.number()], aliases[alias])))
    :report(lost) => client.send(Server.counts.report(seen, figures.seeds - lost))
    :take_back => client.send(Server.counts.take_back(seen))
    :make_claim => client.send(Server.claims.make(seen, ""))
    :withdraw => client.send(Server.claims.withdraw(seen))
    :send_back => client.send(Server.verdicts.send_back(seen, :recount))
    :advance => client.send(Server.verdicts.send_advance(seen))
    :confirm => {
      proposal = Proposal {
        figures,
        others: model.others(turn.batch, turn.nursery),
        could_change: model.could_change(turn.batch, turn.nursery),
      }

      client.send(Server.verdicts.confirm(Seen.of(proposal)))
    }
    :replace => client.send(Server.verdicts.mark_replaced(id))
  }
}

// Each buyer sees just the deliveries of the nursery where they work now.
fn Season.expect_to_show(self, model: Model) {
  for i, (client, _) in @buyers {
    :nursery(listed) = client.send(Server.home.get()) else panic("a buyer got the garden's home")
    nursery = model.workplaces[i]
    expect listed.size == model.ever_recorded().count(key => key.1 == nursery)
    for batch in 0..2 {
      row = model.rows.get((batch, nursery)) else model.removed.get((batch, nursery)) else continue
      seen = listed.first_where(it => it.batch_code == "SG-{batch}") else panic("it isn't listed")
      expect seen.figures == @figures(model, batch, nursery)
      expect seen.shortfall == model.missing(batch, row) and seen.verdict?.seeds == row.granted
      expect seen.verdict?.award == row.granted_on?.award
      expect seen.advance?.seeds == row.advance and seen.owed == row.owed()
      expect seen.status == model.status(batch, nursery, row)
      expect not seen.has_changed_reports
    }
  }
}

// Staff's pages list every delivery that was ever recorded, and add up those that aren't removed.
fn Season.expect_staff_lists(self, model: Model) {
  for batch, id in @batches {
    listed = @clerk.send(Server.deliveries.of_batch(id))
    @expect_list(model, listed, @clerk.send(Server.batches.one(id)).totals, key => key.0 == batch)
  }

  for nursery, id in @nurseries {
    listed = @clerk.send(Server.deliveries.of_nursery(id))
    @expect_list(
      model,
      listed,
      @clerk.send(Server.nurseries.one(id)).totals,
      key => key.1 == nursery,
    )
  }

  :garden(overview) = @clerk.send(Server.home.get()) else panic("staff got a buyer's home")
  expect overview.uncounted.size == model.rows.count((_, row) => row.count is none)
  expect overview.unclaimed_advances.size
    == model.rows.count((_, row) => row.advance is not none and not row.has_claim)
  expect overview.owed.size == model.rows.count((_, row) => row.owed() > 0)
  expect overview.owed.sum(it => it.owed) == model.rows.values().sum(it => it.owed())
}

fn Season.expect_list(
  self,
  model: Model,
  listed: [ShownDelivery],
  totals: Totals,
  belongs: fn((Int, Int)) -> Bool,
) {
  keys = model.ever_recorded().filter(key => belongs(key)).sorted()
  expect listed.map(it => it.figures) == keys.map(key => @figures(model, key.0, key.1))
  rows = keys.filter_map(key => model.rows.get(key))
  expect totals.deliveries == rows.size and totals.seeds == rows.sum(it => it.seeds)
}

// A confirmed claim is reviewed on the counts as they were then, whatever has happened since.
fn Season.expect_reviews(self, model: Model) {
  for (batch, nursery), row in model.rows {
    review = @clerk.send(Server.verdicts.review(@figures(model, batch, nursery).id))
    others = row.granted_on else model.others(batch, nursery)
    expect review.proposal.others == others and review.results.size == others.reports
    expect review.results.sum(it => it.seeds) == others.seeds
    expect review.results.sum(it => it.seedlings) == others.seedlings
    expect (review.seeds_to_come, review.proposal.could_change)
      == if row.granted is none {
        (model.seeds_to_come(batch, nursery), model.could_change(batch, nursery))
      } else {
        (0, false)
      }

    expect review.changes.size == model.changed_reports(batch, nursery, row)
    for change in review.changes {
      other = @nurseries.find(change.nursery_id) else panic("there's no such nursery")
      expect row.rested_on.get(other) == some((change.was.seeds, change.was.seedlings))
      expect model.other_reports(batch, nursery).get(other)
        == change.now.map(it => (it.seeds, it.seedlings))
    }
  }
}

// The list of claims marks just those whose verdict rested on a report that has changed.
fn Season.expect_marks(self, model: Model) {
  listed = table_in(@clerk.open_tab("/claims"))
  expect listed.headings.has("In advance")
    == model.rows.any((_, row) => row.has_claim and row.advance is not none)
  var marked = List<Text>()
  for i, status in listed.column("Status") {
    if status.contains("Reports changed since") {
      marked.push("{listed.column("Nursery")[i]} {listed.column("Batch")[i]}")
    }
  }

  expected = model.rows.filter((key, row) => model.changed_reports(key.0, key.1, row) > 0).keys()
  expect marked.sorted() == expected.map(key => "{nursery_names[key.1]} SG-{key.0}").sorted()
}

// Each entry has the name that its author had at the time.
fn Season.expect_histories(self, model: Model) {
  for (batch, nursery) in model.ever_recorded() {
    history = @clerk.send(Server.deliveries.one(@figures(model, batch, nursery).id)).history
    expect history.map(it => it.by) == model.authors.get((batch, nursery))
  }
}

// Random turns seldom get as far as a verdict. So a season opens with deliveries, and some counts,
// claims and advances. It tries to settle one nursery's claims halfway through, and all of them at
// the end.
fn whole_season(
  second_guarantee: Guarantee,
  first_losses: [Lost?; 8],
  first_advances: [Bool; 8],
  middle: [Turn],
) -> List<Turn> {
  var turns: List<Turn> = [Turn { batch: 1, nursery: 0, action: :set_guarantee(second_guarantee) }]
  var settling = List<Turn>()
  for i, lost in first_losses {
    turn = Turn { batch: i / 4, nursery: i % 4, action: :record([7, 20, 21, 40][i % 4]) }
    settling.extend([Turn { ..turn, action: :confirm }, Turn { ..turn, action: :replace }])
    if turn.batch == 0 or lost is not none { turns.push(turn) }
    turns.extend([
      Turn { ..turn, action: :report(lost else continue) },
      Turn { ..turn, action: :make_claim },
    ])
    if first_advances[i] { turns.push(Turn { ..turn, action: :advance }) }
  }

  half = middle.size / 2
  turns + middle[..half] + settling.filter(it => it.nursery == 0) + middle[half..] + settling
}

// Tries a turn on both, which have to give the same answer and then show buyers the same.
fn Season.compare_turn(self, edit model: Model, turn: Turn) {
  person = model.person_for(turn)
  answer: Text = {
    @perform(model, turn, person, @figures(model, turn.batch, turn.nursery))
    ""
  } catch e {
    e.kind.name
  }

  expected: Text = {
    model.apply(turn, person)
    ""
  } catch e {
    e.name
  }

  expect answer == expected
  @expect_to_show(model)
}

test "a season's refusals and grants are those of a plain model" (
  second_guarantee: Guarantee,
  first_losses: [Lost?; 8],
  first_advances: [Bool; 8],
  middle: [Turn; 60],
) with scenarios, test_tabs {
  set_time_limit(5m)
  play(() => {
    season = Season()
    var model = Model {}
    for turn in whole_season(second_guarantee, first_losses, first_advances, middle) {
      season.compare_turn(edit model, turn)
    }

    season.expect_reviews(model)
    season.expect_marks(model)
    season.expect_staff_lists(model)
    season.expect_histories(model)
  })
}

// A season seldom comes back to one delivery, so this stays with one whose claim was withdrawn
// after an advance of 2 seeds.
test "whatever follows an advance, no more seeds are sent than the shortfall" (
  others_lost: Lost,
  actions: [Action; 12],
  last_lost: Lost,
) with scenarios {
  set_time_limit(5m)
  play(() => {
    season = Season()
    var model = Model {}
    for nursery in 1..=2 {
      for action in [Action.record(20), :report(others_lost)] {
        season.compare_turn(edit model, Turn { batch: 0, nursery, action })
      }
    }

    opening: List<Action> = [:record(20), :report(7), :make_claim, :advance, :withdraw]
    ending: List<Action> = [:report(last_lost), :make_claim, :advance, :confirm, :replace]
    for action in opening + actions[..] + ending {
      season.compare_turn(edit model, Turn { batch: 0, nursery: 0, action })
    }

    page = season.clerk.send(Server.deliveries.one(season.figures(model, 0, 0).id))
    expect page.history.map(it => it.step).filter(it => it is :advanced(_)) == [Step.advanced(2)]
    expect max(2, page.delivery.verdict?.seeds else 0) <= page.delivery.shortfall
    season.expect_staff_lists(model)
  })
}

// Takes a turn if the model allows it. Returns whether that changed a delivery.
fn Season.try_turn(self, edit model: Model, turn: Turn) -> Bool {
  (earlier, person) = (copy model, model.person_for(turn))
  model.apply(turn, person) catch _ { return false }
  @perform(earlier, turn, person, @figures(earlier, turn.batch, turn.nursery))
  model.rows != earlier.rows
}

const decisions: List<Action> = [
  :correct(21), :remove, :report(3), :take_back, :make_claim, :withdraw, :send_back, :advance,
  :confirm,
]

test "nothing is decided from a screen that was drawn before the delivery's last change" (
  actions: [Action; 20],
) with scenarios {
  set_time_limit(5m)

  // The drawn actions go on from a claim, or from a delivery that's back as it was recorded.
  opening: List<Action> =
    each([:record(20), :report(7), :make_claim], [:record(20), :report(7), :take_back])
  play(() => {
    season = Season()
    var model = Model {}, old_screens = List<Figures>()
    for nursery in 1..=2 {
      for action in [Action.record(20), :report(1)] {
        expect season.try_turn(edit model, Turn { batch: 0, nursery, action })
      }
    }

    for action in opening + actions[..] {
      id = season.figures(model, 0, 0).id
      screen = some(season.clerk.send(Server.deliveries.one(id)).delivery.figures) catch _ { none }
      if not season.try_turn(edit model, Turn { batch: 0, nursery: 0, action }) { continue }
      if screen is some(figures) { old_screens.push(figures) }
      for figures in old_screens {
        for decision in decisions {
          turn = Turn { batch: 0, nursery: 0, action: decision }
          expect season.perform(model, turn, model.person_for(turn), figures) fails _
        }
      }
    }
  })
}

type BuyersStep = report(Lost) | take_back | make_claim | withdraw

fn BuyersStep.action(self) -> Action {
  match self {
    :report(lost) => :report(lost)
    :take_back => :take_back
    :make_claim => :make_claim
    :withdraw => :withdraw
  }
}

test "whatever a buyer keeps doing to a delivery, the first 100 changes are saved and no more" (
  habit: [BuyersStep; 4],
) with scenarios {
  set_time_limit(5m)
  play(() => {
    season = Season()
    var model = Model {}, changes = 0
    turn = Turn { batch: 0, nursery: 0, action: :record(20) }
    expect season.try_turn(edit model, turn)

    // With these steps after it, any habit goes on making changes.
    round = habit.map(it => it.action()) + [Action.withdraw, :report(6), :report(7)]
    while changes < 100 {
      for action in round {
        if changes < 100 and season.try_turn(edit model, Turn { ..turn, action }) { changes += 1 }
      }
    }

    for action in round {
      _ = season.perform(
        model,
        Turn { ..turn, action },
        :buyer(0),
        season.figures(model, 0, 0),
      ) catch _ {}
      season.expect_histories(model)
    }
  })
}
