// The rules about people. They're only checked as the server runs, since most of them ask about the
// library's accounts, of which a proof knows too little.
part of rules

pub fn only_staff_can_set_someone_elses_name(before: State, after: State, edit tx: Tx) {
  holds = roles.is_staff(tx.role)
    or after.names.all_changes(before.names, (user_id, _, _) => user_id == tx.user_id)

  tx.guard_rule("only staff can set someone else's name", holds)
}

// That could happen by listing someone who is staff, or by promoting someone who is or was listed.
// An invitation that hasn't been accepted can still be sent again with another role.
pub fn staff_are_never_listed_as_buyers(before: State, after: State, edit tx: Tx) {
  holds = after.buyers.all_changes(before.buyers, (id, _, nursery_id) => {
    nursery_id is none or (tx.members.get(id) is some(member) and not roles.is_staff(member.role))
  })
    and tx.members.new_roles().all(it => {
      has_bought = before.buyers.has(it.id) and not is_invited(tx.members, it.id)
      not roles.is_staff(it.role) or not (has_bought or after.buyers.has(it.id))
    })

  tx.guard_rule("staff are never listed as buyers", holds)
}

// A clerk may only take a buyer off the list, by withdrawing their invitation.
pub fn only_a_manager_gives_a_role_or_a_nursery(before: State, after: State, edit tx: Tx) {
  holds = roles.is_manager(tx.role)
    or (tx.members.new_roles().is_empty()
      and after.buyers.all_changes(before.buyers, (_, _, nursery_id) => nursery_id is none))

  tx.guard_rule("only a manager gives anyone a role or a nursery", holds)
}

// Otherwise a buyer could be taken off the list in one change, and promoted in the next.
pub fn nobody_who_has_accepted_changes_sides(before: State, after: State, edit tx: Tx) {
  holds = after.buyers.all_changes(before.buyers, (id, was, now) => {
    (was is none) == (now is none) or tx.members.get(id)?.invited != false
  }) and tx.members.new_roles().all(it => roles.is_staff(it.role) or after.buyers.has(it.id))

  tx.guard_rule("nobody who has accepted changes sides", holds)
}

// Whoever sent an invitation that's still open is a manager who can sign in. This walks a whole
// table, so it's kept to the changes of those who can dismiss a manager.
pub fn no_invitation_outlives_its_senders_job(after: State, edit tx: Tx) {
  holds = not roles.is_manager(tx.role) or after.inviters.all().to_list().all(((id, sender_id)) => {
    not is_invited(tx.members, id)
      or (tx.members.get(sender_id) is some(it) and roles.is_manager(it.role) and not it.disabled)
  })

  tx.guard_rule("no invitation outlives its sender's job", holds)
}

fn is_invited(accounts: Members, id: Str) -> Bool { accounts.get(id)?.invited == true }
