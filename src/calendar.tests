// Generated weeks in the life of two deliveries, beside a plain model of their days and reminders.
// The model is worked out from NOTES.md, and shares no code with the server.
import time
import server/scenarios { checkpoint, kill, start, wait }
import ../share/counting { in_words }
import ./deliveries
import ./helpers {
  Buyer, correction, dated_garden, day, invited, reminded, send_seeds, signed_in, skip_to,
}
import ./home
import ./main { play }
import ./shown { Status }

// The model's days are numbered from 1 March.
fn date(number: Int) -> time.Date { day("2027-03-01").plus_days(number) else panic("it's near") }

type Which = Int where 0 <= it <= 1
type Age = Int where 0 <= it <= 30  // How many days ago it was sent.
type Ahead = Int where -1 <= it <= 61
type Days = Int where 1 <= it <= 9
type Slack = Int where 0 <= it <= 10

type Action =
  | record(Age)
  | correct(Age)
  | remove
  | report
  | take_back
  | extend(Ahead)
  | clerk_extends(Ahead)
  | restart

// With `is_down`, the server is stopped while the days pass.
data Turn { which: Which, action: Action, then_pass: Days?, is_down: Bool }

// ## The model

data Row {
  sent: Int,
  written: Int,  // when it was recorded or last corrected
  given: List<Int> = [],
  is_counted: Bool = false,
  has_had_first: Bool = false,
  had_second_for: List<Int> = [],
}

data Model {
  first: Int,
  last: Int,
  today: Int = 0,
  rows: List<Row?> = [none, none],
  mails: List<List<Text>> = [[], []],
}

fn Model.days(self, row: Row) -> (Int, Int) {
  var last = max(row.sent + @last, row.written + 14)
  for given in row.given { last = max(last, given) }
  (row.sent + @first, last)
}

fn Model.is_open(self, row: Row) -> Bool { @days(row).0 <= @today <= @days(row).1 }

fn Model.status(self, row: Row) -> Status {
  if row.is_counted { return :met }
  if @is_open(row) { return :to_count }
  if @today < @days(row).0 { :too_early } else { :missed }
}

// Returns whether the action is accepted.
fn Model.apply(edit self, which: Int, action: Action) -> Bool {
  @rows[which] = match (action, copy @rows[which]) {
    (:restart, row) => row
    (:record(age), none) => Row { sent: @today - age, written: @today }
    (:correct(age), some(row)) if not row.is_counted => if row.sent == @today - age {
      row
    } else {
      Row { ..row, sent: @today - age, written: @today }
    }
    (:remove, some(row)) if not row.is_counted => none
    (:report, some(row)) if @is_open(row) => Row { ..row, is_counted: true }
    (:take_back, some(row)) if @is_open(row) => Row { ..row, is_counted: false }
    (:extend(ahead), some(row)) if 0 <= ahead <= 60 and @today + ahead > @days(row).1 => Row {
      ..row,
      given: row.given + [@today + ahead],
    }
    else => return false
  }

  true
}

fn Model.remind(edit self) {
  for which in 0..2 {
    var row = copy @rows[which] else continue
    if row.is_counted or not @is_open(row) { continue }
    last = @days(row).1
    is_second_due = @today >= last - 7 and not row.had_second_for.has(last)
    if row.has_had_first and not is_second_due { continue }

    row.has_had_first = true
    if is_second_due { row.had_second_for.push(last) }
    @rows[which] = row
    @mails[which].push("{date(@today)}: {in_words(date(last).day_number())}")
  }
}

// ## The server

fn perform(buyer: Buyer, action: Action, today: Int) {
  (id, clerk) = (buyer.id, signed_in("di"))
  match action {
    :record(age) => _ = send_seeds(clerk, id.batch, id.nursery, 1_000, "{date(today - age)}")
    :correct(age) => _ = clerk.send(correction(buyer.sees(), 1_000, "{date(today - age)}"))
    :remove => clerk.send(Server.deliveries.remove(buyer.seen()))
    :report => buyer.reports(900)
    :take_back => buyer.takes_count_back()
    :extend(ahead) => buyer.gets_more_time("{date(today + ahead)}")
    :clerk_extends(ahead) => buyer.gets_more_time("{date(today + ahead)}", by: "di")
    :restart => {
      kill()
      start([])
    }
  }
}

fn expect_to_show(buyers: [Buyer], model: Model) {
  var to_come = List<Int>()
  for which, buyer in buyers {
    seen = buyer.sees()
    row = model.rows[which] else {
      expect seen.status is :removed and seen.window is none
      continue
    }

    (first, last) = model.days(row)
    expect seen.window?.first_day == date(first).day_number()
      and seen.window?.last_day == date(last).day_number()
    expect seen.status == model.status(row)
    if not row.is_counted and model.today <= last { to_come.push(date(last).day_number()) }
  }

  :garden(overview) = signed_in("di").send(Server.home.get()) else panic("staff got a buyer's home")
  expect overview.uncounted.map(it => it.window?.last_day else panic("it has days"))
    == to_come.sorted()
}

test "a delivery's days, refusals and reminders are those of a plain model" (
  first: Slack,
  extra: Slack,
  turns: [Turn; 25],
) with scenarios {
  set_time_limit(5m)
  play(() => {
    var model = Model { first, last: first + 14 + extra }
    (_, since) = (invited("di", :clerk), checkpoint())
    garden = dated_garden(first, first + 14 + extra)
    buyers = ["a", "b"].map(name => garden.sell(name))
    for which in 0..2 { expect model.apply(which, :record(0)) }

    for turn in turns {
      wait(10s)
      model.remind()
      is_accepted = {
        perform(buyers[turn.which], turn.action, model.today)
        true
      } catch e {
        expect e.kind is :invalid | :not_found | :forbidden
        false
      }

      expect is_accepted == model.apply(turn.which, turn.action)
      wait(10s)
      model.remind()
      if turn.then_pass is some(days) {
        if turn.is_down { kill() }
        model.today += days
        skip_to("{date(model.today)}", "00:00")
        if turn.is_down { start([]) }
        wait(10s)
        model.remind()
      }

      expect_to_show(buyers, model)
      expect ["a", "b"].map(name => reminded(since, name)) == model.mails
    }
  })
}
