// The admin's screen of accounts and labs. For anyone else its queries are refused.
import editing { Draft }
import fields
import icons { Icon }
import extra/data_table { DataTable, actions_column, column }
import widgets/toasts
import ../../src/labs { Lab }
import ../../src/people { Person, Post }
import ../../src/roles { Role }
import ./forms { FormButtons, FormDialog }
import ./layout { Field, Shell }

data PersonRow { id: Text, name: Text, email: Text, role: Text, lab: Text, status: Text }

PersonRow is fields.Fields

// Two labs may have the same name.
fn label_of(lab: Lab) -> Text { "{lab.name} ({lab.code})" }

fn PersonRow.new(person: Person, all_labs: [Lab]) -> PersonRow {
  PersonRow {
    id: person.id,
    name: person.name,
    email: person.email,
    role: person.post.role.title,
    lab: all_labs.first_where(lab => lab.code == person.post.lab).map(lab => label_of(lab)) else "",
    status: if person.is_disabled {
      "Disabled"
    } else if person.is_invited {
      "Invited"
    } else {
      "Active"
    },
  }
}

view PeopleScreen() at "/people" in Shell {
  live everyone = await Server.people.list()
  live all_labs = await Server.labs.list()
  live columns = [
    column("name", "Name", also_shows: ["email"]),
    column("role", "Role", filter: true),
    column("lab", "Lab", filter: true),
    column("status", "Status"),
    actions_column("Actions", width: 180),
  ]
  live table = data_table.table(
    @everyone.map(it => PersonRow(it, @all_labs)),
    row => row.id,
    @columns,
    default_sort: "name",
  )
  var is_inviting = false
  var is_adding_lab = false
  var edited_id: Text? = none

  <title>"People"</title>
  <header>
    <hgroup>
      <h1>"People"</h1>
      <p>
        "A person's lab decides whose requests they see, and their role decides what they approve."
      </p>
    </hgroup>
    <button on.click={@is_adding_lab = true}><Icon name={icons.flask_conical}/>"Add a lab"</button>
    <button class="primary" on.click={@is_inviting = true}>
      <Icon name={icons.plus}/>"Invite someone"
    </button>
  </header>
  <DataTable table={@table} label="People">
    view cell(row, field) {
      match field {
        "name" => <div class="two-lines">{row.name}<small>{row.email}</small></div>
        "role" | "lab" | "status" => "{@table.cell_text(row, field)}"
        else => {
          if @everyone.first_where(it => it.id == row.id) is some(person) and person.may_change {
            <PersonButtons person={person} on.edit={@edited_id = row.id}/>
          }
        }
      }
    }
  </DataTable>
  <section>
    <h2>"Labs"</h2>
    if @all_labs.is_empty() {
      <p class="empty">"There are no labs yet, so nobody can request seed."</p>
    }
    <ul class="list labs">
      for lab in @all_labs { <LabRow lab={lab} everyone={@everyone}/> }
    </ul>
  </section>

  if @is_adding_lab { <NewLabDialog on.close={@is_adding_lab = false}/> }
  if @is_inviting {
    <InviteDialog all_labs={@all_labs} on.close={@is_inviting = false}/>
  }
  if @everyone.first_where(it => it.id == @edited_id) is some(person) {
    <PostDialog person={person} all_labs={@all_labs} on.close={@edited_id = none}/>
  }
}

view LabRow(lab: Lab, everyone: List<Person>) {
  live members = everyone.filter(person => person.post.lab == lab.code and not person.is_disabled)

  <li>
    <div>{lab.name}<small>"{lab.code} · {@members.size.with_noun("person", "people")}"</small></div>
    if not @members.any(person => person.post.role is :lab_head and not person.is_invited) {
      <span class="badge warning">"Needs a head"</span>
    }
  </li>
}

view PersonButtons(person: Person, on.edit) {
  live verb = if person.is_disabled { "Enable" } else { "Disable" }

  <div class="row cell-buttons">
    <button class="small" aria-label="Edit {person.email}" on.click={on.edit()}>"Edit"</button>
    if person.is_invited {
      <button
        class="small ghost"
        aria-label="Uninvite {person.email}"
        on.click={await Server.people.withdraw(person.id)}
      >
        "Uninvite"
      </button>
    } else {
      <button
        class="small ghost"
        aria-label="{@verb} {person.email}"
        on.click={await Server.people.set_disabled(person.id, not person.is_disabled)}
      >
        {@verb}
      </button>
    }
  </div>
}

view NewLabDialog(on.close) {
  <FormDialog title="Add a lab" on.close={on.close()}>
    <form
      on.submit={
        await Server.labs.add(form)
        toasts.show("The lab has been added. Now give it a head.", kind: :success)
        on.close()
      }
    >
      <Field label="Name" name="name" required autocomplete="off"/>
      <Field label="Code" name="code" required autocomplete="off"/>
      <p class="muted">"Its requests are numbered after the code, as in DRY-1."</p>
      <FormButtons submit="Add" on.cancel={on.close()}/>
    </form>
  </FormDialog>
}

view InviteDialog(all_labs: List<Lab>, on.close) {
  <FormDialog title="Invite someone" on.close={on.close()}>
    <form
      on.submit={
        await Server.people.invite(form)
        toasts.show("Their invitation is on its way.", kind: :success)
        on.close()
      }
    >
      <Field label="Their name" name="name" required autocomplete="off"/>
      <Field label="Their email" name="email" type="email" required autocomplete="off"/>
      <div class="field-row">
        <label>"Their role" <select name="role"><RoleOptions/></select></label>
        <label>"Their lab" <select name="lab"><LabOptions all_labs={all_labs}/></select></label>
      </div>
      <p class="muted">"An admin can demote or disable any other admin, including you."</p>
      <FormButtons submit="Invite" on.cancel={on.close()}/>
    </form>
  </FormDialog>
}

view PostDialog(person: Person, all_labs: List<Lab>, on.close) {
  var draft = Draft.of(person.post)

  <FormDialog title={person.name} on.close={on.close()}>
    <form
      edits={edit @draft}
      key={person.id}
      on.submit={
        await Server.people.set_post(person.id, form)
        on.close()
      }
    >
      <div class="field-row">
        <label>"Their role" <select value={edit @draft.role}><RoleOptions/></select></label>
        <label>
          "Their lab" <select value={edit @draft.lab}><LabOptions all_labs={all_labs}/></select>
        </label>
      </div>
      <p class="muted">"Requests stay with the lab that they were made in."</p>
      <FormButtons submit="Save" on.cancel={on.close()}/>
    </form>
  </FormDialog>
}

view RoleOptions() {
  for role in Role.all key role { <option value={role.name}>{role.title}</option> }
}

view LabOptions(all_labs: List<Lab>) {
  <option value="">"No lab"</option>
  for lab in all_labs { <option value={lab.code}>{label_of(lab)}</option> }
}
