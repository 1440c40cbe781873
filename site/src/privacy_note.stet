// What couriers are told about who can learn of their trips. README.md has the details.
import widgets/dialog

// The explanation is a dialog, so that a half-entered trip stays where it is.
pub view PrivacyNote() {
  var is_explaining = false

  <p class="muted">
    "The app shows your trips to nobody else, but someone who studies the shared times may work them out. "
    <button type="button" class="link" on.click={@is_explaining = true}>
      "What others can work out"
    </button>
  </p>
  if @is_explaining { <Explanation on.close={@is_explaining = false}/> }
}

view Explanation(on.close) {
  <dialog.Dialog aria-label="What others can work out" on.close={on.close()}>
    <div class="stack">
      <h2 tabindex="-1" autofocus>"What others can work out"</h2>
      <p>
        "Everyone sees the times that are learned from your trips. By studying them, a courier, a dispatcher or an admin can work out:"
      </p>
      <ul>
        <li>
          <b>"Routes and minutes."</b>
          " By trying trips of their own, they can tell which routes were walked, and in exactly how many minutes."
        </li>
        <li>
          <b>"When."</b>
          " The times change at once, so someone who is watching sees when a trip is reported, corrected or deleted."
        </li>
        <li>
          <b>"Sometimes who."</b>
          " They may know who was out, or rule the others out, as a dispatcher can by disabling them. If an admin removes you for good, the change in the times may show what you reported."
        </li>
      </ul>
      <p>"Whoever runs the server can read everything."</p>
      <button type="button" on.click={on.close()}>"Close"</button>
    </div>
  </dialog.Dialog>
}
