// A field for choosing a landmark by typing part of its name.
import locale
import text_search
import widgets/combobox { Combobox }
import ../../share/hill { LandmarkId }
import ../../share/network { Landmark }

pub view LandmarkPicker(
  label: Str,
  landmarks: List<Landmark>,
  chosen: LandmarkId?,
  on.pick: LandmarkId,
) {
  var typed: Text? = none  // Until something is typed, the field shows the chosen landmark.
  live chosen_name = landmarks.first_where(landmark => landmark.id == chosen)?.name else ""

  <label>
    {label}
    <Combobox
      text={@typed else @chosen_name}
      options={matching(landmarks, @typed else "")}
      mode={:auto_highlight}
      no_options="No landmark has that name"
      placeholder="Choose a landmark"
      data-never-store=""
      on.input={@typed = value}
      on.blur={@typed = none}
      on.pick={
        @typed = none
        on.pick(value.id)
      }
    >
      view row(landmark) { {landmark.name} }
    </Combobox>
  </label>
}

fn matching(landmarks: [Landmark], typed: Str) -> List<Landmark> {
  var found = landmarks.filter(landmark => text_search.contains(landmark.name, typed))
  locale.sort_by(edit found, landmark => landmark.name)
  found
}
