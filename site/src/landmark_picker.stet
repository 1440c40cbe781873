// A field for choosing a landmark by typing part of its name.
import locale
import text_search
import widgets/combobox { Combobox }
import ../../share/hill { LandmarkId }
import ../../share/network { Landmark }
import ../../share/reading { as_read }

// Those in `unsuggested` are listed only when they're named in full.
pub view LandmarkPicker(
  label: Str,
  landmarks: List<Landmark>,
  chosen: LandmarkId?,
  unsuggested: List<LandmarkId> = [],
  on.pick: LandmarkId,
) {
  var typed: Text? = none  // This is none unless the person is choosing.
  live chosen_name = landmarks.first_where(landmark => landmark.id == chosen)?.name else ""

  <label class="picker">
    {label}
    <Combobox
      text={@typed else @chosen_name}
      options={matching(landmarks, unsuggested, @typed else "")}
      mode={:auto_highlight}
      no_options="No landmark has that name"
      placeholder={if @chosen_name.is_empty() { "Choose a landmark" } else { @chosen_name }}
      data-never-store=""
      on.focus={@typed = ""}
      on.input={@typed = value}
      on.blur={@typed = none}
      on.pick={
        @typed = none
        on.pick(value.id)
      }
    >
      view row(landmark) { {landmark.name} }
    </Combobox>
  </label>
}

// Enter chooses the first, so that's the one whose whole name was typed, if there is one.
fn matching(landmarks: [Landmark], unsuggested: [LandmarkId], typed: Str) -> List<Landmark> {
  whole_name = as_read(typed)
  named = landmarks.filter(landmark => as_read(landmark.name) == whole_name)
  var others = landmarks.filter(landmark => {
    text_search.contains(landmark.name, typed)
      and not named.has(landmark)
      and not unsuggested.has(landmark.id)
  })

  locale.sort_by(edit others, landmark => landmark.name)
  named + others
}
