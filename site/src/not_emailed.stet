// Warns a keeper of the stations that a run's latest news hasn't been emailed to.
import ../../src/keeping

// It isn't printed, since a printout goes to people who aren't keepers.
pub view NotEmailed(run_id: Text) {
  live to_ring = Server.keeping.not_emailed(run_id)

  if @to_ring is some(entries) and not entries.is_empty() {
    <div class="alert warning not-emailed screen-only" role="status">
      <h2>"Not emailed"</h2>
      <p>"No email with this run's latest news has gone to these stations, so give them a ring."</p>
      <ul>
        for entry in entries {
          <li>
            <strong>{entry.station.name}</strong>
            " "
            if entry.station.contact.is_blank() {
              <em>"No phone or radio in the book"</em>
            } else {
              <span>{entry.station.contact}</span>
            }
          </li>
        }
      </ul>
    </div>
  }
}
