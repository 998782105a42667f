// The dialogs that invite people, and that move a buyer.
import widgets/toasts
import ../../src/people { Person }
import ../../src/roles { Role }
import ./forms { Field, FormButtons, FormDialog }
import ./nursery_picker { NurseryPicker }

pub view InviteDialog(on.close) {
  var role = Role.buyer

  <FormDialog title="Invite someone" on.close={on.close()}>
    <form
      on.submit={
        await Server.people.invite(@role, form)
        say_invited()
        on.close()
      }
    >
      <InviteeFields/>
      <label>
        "Their role"
        <select value={edit @role}>
          for choice in Role.all key choice {
            <option value={choice}>{role_label(choice)}</option>
          }
        </select>
      </label>
      <p class="muted">{what_they_may_do(@role)}</p>
      <fieldset name="nursery_id">
        if @role is :buyer { <NurseryPicker label="Their nursery"/> }
      </fieldset>
      <FormButtons submit="Send invitation" on.cancel={on.close()}/>
    </form>
  </FormDialog>
}

pub view InviteBuyerDialog(nursery_id: Text, on.close) {
  <FormDialog title="Invite a buyer" on.close={on.close()}>
    <form
      on.submit={
        await Server.people.invite(:buyer, nursery_id, form)
        say_invited()
        on.close()
      }
    >
      <InviteeFields/>
      <FormButtons submit="Send invitation" on.cancel={on.close()}/>
    </form>
  </FormDialog>
}

view InviteeFields() {
  <Field label="Their name" name="name" required autocomplete="off" autofocus/>
  <Field label="Their email" name="email" type="email" required autocomplete="off"/>
}

fn say_invited() {
  toasts.show("We're emailing them a link to choose a password.", kind: :success)
}

pub table role_label(role: Role) -> Str {
  :buyer   => "Buyer"
  :clerk   => "Clerk"
  :manager => "Manager"
}

table what_they_may_do(role: Role) -> Str {
  :buyer   => "A buyer reports counts and makes claims for one nursery, and sees no other."
  :clerk   => "A clerk sees every nursery, and records batches and deliveries."
  :manager => "A manager confirms claims, and can demote or disable any other, including you."
}

pub view MoveBuyerDialog(buyer: Person, on.close) {
  <FormDialog title="Move {buyer.name}" on.close={on.close()}>
    <form
      on.submit={
        await Server.people.move_buyer(buyer.id, form)
        on.close()
      }
    >
      <p>"They'll see the new nursery's deliveries, and no longer the old one's."</p>
      <NurseryPicker label="Their nursery"/>
      <FormButtons submit="Move" on.cancel={on.close()}/>
    </form>
  </FormDialog>
}
