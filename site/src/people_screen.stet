// The keeper's list of accounts. For anyone else the query is refused, and they get the error page.
import fields
import icons { Icon }
import extra/data_table
import widgets/menus
import ../../src/account
import ../../src/people { Person }
import ../../src/roles { Role }
import ../../src/stations { ListedStation }
import ./invitation_dialog { InvitationDialog }
import ./layout { Shell }

// The table searches a row's fields, so these hold the words that its cells show.
data PersonRow { person: Person, badge: Text, station: Text }

PersonRow is fields.Fields

fn row_for(person: Person) -> PersonRow {
  PersonRow { person, badge: badge_for(person), station: person.station_name else "No station" }
}

fn badge_for(person: Person) -> Text {
  if person.is_disabled { return "Disabled" }
  if person.is_invited { return "Invited" }
  if person.is_waiting { "Needs a station" } else { "" }
}

view PeopleScreen() at "/people" in Shell {
  live everyone = await Server.people.list()
  live all_stations = await Server.stations.list()
  live me = await Server.account.me()
  live columns = [
    data_table.column("person.name", "Name", cell_class: "wrap", also_shows: ["person.email"]),
    data_table.column("person.role", "Role", also_shows: ["badge"]),
    data_table.column("person.station_name", "Station", also_shows: ["station"]),
    data_table.actions_column("Actions"),
  ]
  live table = data_table.table(@everyone.map(row_for), row => row.person.id, @columns)
  var is_inviting = false

  <title>"People"</title>
  <header>
    <hgroup>
      <h1>"People"</h1>
      <p>"Link someone to a station, and they can see and change its reservations."</p>
    </hgroup>
    <button class="primary" on.click={@is_inviting = true}>
      <Icon name={icons.user_plus}/>"Invite someone"
    </button>
  </header>
  <data_table.DataTable table={@table} label="People">
    view cell(row, field) {
      person = row.person
      match field {
        "person.name" => <div class="person">
          <span>{person.name}</span><small>{person.email}</small>
        </div>
        "person.role" => <Standing person={person} badge={row.badge}/>
        "person.station_name" => <StationMenu
          person={person}
          current={row.station}
          choices={@all_stations}
        />
        "actions" => if person.may_change { <PersonMenu person={person} is_admin={@me.is_admin}/> }
        else => "{@table.cell_text(row, field)}"
      }
    }
  </data_table.DataTable>
  if @is_inviting {
    <InvitationDialog
      choices={@all_stations}
      is_admin={@me.is_admin}
      on.close={@is_inviting = false}
    />
  }
}

view Standing(person: Person, badge: Str) {
  <div class="row">
    <span>{person.role.name}</span>
    if not badge.is_empty() {
      <span class="badge" class.danger={person.is_disabled} class.warning={person.is_waiting}>
        {badge}
      </span>
    }
  </div>
}

view StationMenu(person: Person, current: Str, choices: List<ListedStation>) {
  <menus.Select class="small shows-name" aria-label="Station of {person.email}">
    view label() { {current} }
    for station in choices {
      <menus.Option
        selected={person.station_name == station.details.name}
        on.click={await Server.people.set_station(person.id, station.id)}
      >
        {station.details.name}
      </menus.Option>
    }
    <menus.Option
      selected={person.station_name is none}
      on.click={await Server.people.set_station(person.id, none)}
    >
      "No station"
    </menus.Option>
  </menus.Select>
}

view PersonMenu(person: Person, is_admin: Bool) {
  <menus.Menu class="ghost icon small" aria-label="Change {person.email}">
    view label() { <Icon name={icons.ellipsis}/> }
    for role in Role.all.filter(it => is_admin and it != person.role) key role {
      <menus.MenuItem on.click={await Server.people.set_role(person.id, role)}>
        "Make {role.name}"
      </menus.MenuItem>
    }
    <menus.MenuItem on.click={await Server.people.set_disabled(person.id, not person.is_disabled)}>
      if person.is_disabled { "Enable" } else { "Disable" }
    </menus.MenuItem>
    if person.is_invited {
      <menus.MenuItem on.click={await Server.people.withdraw(person.id)}>
        "Withdraw the invitation"
      </menus.MenuItem>
    }
  </menus.Menu>
}
