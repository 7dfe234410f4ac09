// The chief's list of accounts. For anyone else the query is refused, and they get the error page.
import avatar { Avatar }
import widgets/toasts
import ../../src/graders { GraderTally }
import ../../src/people { Person }
import ../../src/roles { Role }
import ./layout { Field, Shell }

view PeopleScreen() at "/people" in Shell {
  live everyone = await Server.people.list()
  live tallies = await Server.graders.tallies()

  <title>"People"</title>
  <header>
    <hgroup>
      <h1>"People"</h1>
      <p>"An example needs at least three graders besides its author."</p>
    </hgroup>
  </header>
  <p class="muted">
    "Tallies count grades under the current wordings, on examples that have closed or that you've "
    "graded. The odd one out graded higher or lower while two or more others all agreed."
  </p>
  <div class="columns" style.--column-width="20rem">
    <ul class="list wide people">
      for person in @everyone {
        <PersonRow person={person} tally={@tallies.get(person.id)}/>
      }
    </ul>
    <InvitationForm/>
  </div>
}

view InvitationForm() {
  <form
    class="card side-card"
    on.submit={
      await Server.people.invite(form)
      form.reset()
      toasts.show("An invitation is on its way by email.", kind: :success)
    }
  >
    <h2>"Invite someone"</h2>
    <Field label="Their name" name="name" required autocomplete="off"/>
    <Field label="Their email" name="email" type="email" required autocomplete="off"/>
    <label>
      "Their role"
      <select name="role">
        for role in Role.all key role {
          <option value={role}>{role.name}</option>
        }
      </select>
    </label>
    <p class="muted">"A chief can demote or disable any other chief, including you."</p>
    <button class="primary">"Invite"</button>
  </form>
}

view PersonRow(person: Person, tally: GraderTally?) {
  fn tell_of_withdrawn(count: Int) {
    if count == 0 { return }
    invitations = count.with_noun("invitation", "invitations")
    verb = if count == 1 { "has" } else { "have" }
    toasts.show("{invitations} that {person.name} sent {verb} been withdrawn.")
  }

  <li tabindex="-1">
    <Avatar name={person.name} aria-hidden="true"/>
    <div>
      {person.name}
      <small>{person.email}</small>
      if not person.is_invited { <TallyLines tally={tally}/> }
    </div>
    if person.role is :chief { <span class="badge primary">"Chief"</span> }
    if person.is_invited { <span class="badge">"Invited"</span> }
    if person.is_disabled { <span class="badge">"Disabled"</span> }
    if person.may_change {
      for role in Role.all.filter(it => it != person.role) key role {
        <button
          class="ghost small"
          aria-label="Make {person.email} {role.name}"
          on.click={tell_of_withdrawn(await Server.people.set_role(person.id, role))}
        >
          "Make {role.name}"
        </button>
      }
      verb = if person.is_disabled { "Enable" } else { "Disable" }
      <button
        class="ghost small"
        aria-label="{verb} {person.email}"
        on.click={tell_of_withdrawn(
          await Server.people.set_disabled(person.id, not person.is_disabled)
        )}
      >
        {verb}
      </button>
      if person.is_invited {
        <button
          class="ghost small"
          aria-label="Delete {person.email}"
          on.click={await Server.people.withdraw(person.id)}
        >
          "Delete"
        </button>
      }
    }
  </li>
}

view TallyLines(tally: GraderTally?) {
  <div class="grader-tally">
    if tally is some(counts) {
      <div>"{counts.minor} minor, {counts.serious} serious, {counts.critical} critical"</div>
      <div>"Odd one out: {counts.higher} higher, {counts.lower} lower"</div>
    } else {
      <div class="muted">"No grades to count"</div>
    }
  </div>
}
