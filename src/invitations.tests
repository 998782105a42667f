// Generated comings and goings, beside a plain model of who can get in. The model is worked out
// from NOTES.md, and shares no code with the server.
import server/scenarios { TestClient, checkpoint }
import ./helpers { add_nursery, gets_in, invited, mailed_code, signed_in }
import ./main { play }
import ./people
import ./roles { Role }

// The first three start out with accounts, and nobody acts on the first.
const names: List<Text> = ["manager", "mei", "mo", "ann", "bo"]

type Actor = Int where 0 <= it <= 2
type Subject = Int where 1 <= it <= 4

type Action = invite(Role) | accept | withdraw | disable | enable | demote | promote

data Turn { by: Actor, subject: Subject, action: Action }

// ## The model

// They have a `sender` until they accept. Disabling them before that ends their link.
data Account {
  role: Role,
  sender: Int? = none,
  is_disabled: Bool = false,
  is_link_ended: Bool = false,
}

data Model { accounts: Map<Int, Account> = Map() }

fn Model.is_working_manager(self, person: Int) -> Bool {
  @accounts.get(person) is some(it) and it.role is :manager and @can_sign_in(person)
}

fn Model.can_sign_in(self, person: Int) -> Bool {
  @accounts.get(person) is some(it) and it.sender is none and not it.is_disabled
}

// Returns whether the turn is allowed.
fn Model.apply(edit self, turn: Turn) -> Bool {
  Turn { by, subject, action } = turn
  is_clerks_job = action is :disable | :withdraw and @accounts.get(subject)?.role == Role.buyer
  if not (@is_working_manager(by) or is_clerks_job or action is :accept) { return false }
  if action is :invite(role) {
    if @accounts.get(subject) is some(it) and (it.sender is none or it.is_disabled) { return false }
    @accounts[subject] = Account { role, sender: by }
    return true
  }

  account = copy @accounts.get(subject) else return false
  match action {
    :accept
      if not account.is_disabled and not account.is_link_ended => @accounts[subject] = Account {
        ..account,
        sender: none,
      }
    :withdraw if account.sender is not none => _ = @accounts.swap_remove(subject)
    :disable | :enable => @accounts[subject] = Account {
      ..account,
      is_disabled: action is :disable,
      is_link_ended: account.is_link_ended or (action is :disable and account.sender is not none),
    }
    :demote | :promote if account.role is not :buyer => @accounts[subject] = Account {
      ..account,
      role: if action is :demote { :clerk } else { :manager },
    }
    else => return false
  }

  // No invitation outlives its sender's job.
  now = copy self
  @accounts.retain(
    (_, it) => it.sender is none or (it.sender is some(sender) and now.is_working_manager(sender))
  )
  true
}

// ## The server

// `ids` and `codes` are each person's latest, even if those have been withdrawn.
data Office {
  owner: TestClient,
  nursery: Text,
  ids: Map<Int, Text> = Map(),
  codes: Map<Int, Text> = Map(),
}

// Returns whether it worked.
fn Office.perform(edit self, turn: Turn) -> Bool {
  (name, id) = (names[turn.subject], copy @ids.get(turn.subject) else "nobody")
  call = match turn.action {
    :accept => return gets_in(name, @codes.get(turn.subject) else "none")
    :invite(role) => Server.people.invite(role, @nursery, name, "{name}@example.com")
    :withdraw => Server.people.withdraw(id)
    :disable | :enable => Server.people.set_disabled(id, turn.action is :disable)
    :demote => Server.people.set_role(id, :clerk)
    :promote => Server.people.set_role(id, :manager)
  }

  since = checkpoint()
  signed_in(names[turn.by]).send(call) catch _ { return false }
  if turn.action is :invite(_) { @codes[turn.subject] = mailed_code(name, since) }
  true
}

fn Office.expect_to_list(edit self, model: Model) {
  listed = @owner.send(Server.people.list())
  expect listed.size == model.accounts.size
  for number, account in model.accounts {
    person =
      listed.first_where(it => it.email == "{names[number]}@example.com") else panic("not listed")
    expect (person.role, person.is_invited, person.is_disabled)
      == (account.role, account.sender is not none, account.is_disabled)
    @ids[number] = person.id
  }
}

test "whoever comes and goes, just those whom a plain model lets in can get in" (turns: [Turn; 25])
    with scenarios {
  set_time_limit(5m)
  play(() => {
    _ = (invited("mei", :manager), invited("mo", :clerk))
    owner = signed_in("manager")
    var office = Office { nursery: add_nursery(owner, "East"), owner }
    var model = Model {}
    for person, role in [Role.manager, :manager, :clerk] {
      model.accounts[person] = Account { role }
    }

    ending = [3, 4].map(subject => Turn { by: 0, subject, action: :accept })
    for turn in turns[..] + ending {
      if not model.can_sign_in(turn.by) or turn.by == turn.subject { continue }
      office.expect_to_list(model)
      expect office.perform(turn) == model.apply(turn)
    }

    office.expect_to_list(model)
  })
}
