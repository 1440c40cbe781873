// A field for choosing a landmark by typing part of its name.
import locale
import text_search
import widgets/combobox { Combobox }
import ../../share/hill { LandmarkId }
import ../../share/network { Landmark }

pub view LandmarkPicker(
  label: Str,
  landmarks: List<Landmark>,
  chosen: LandmarkId?,
  on.pick: LandmarkId,
) {
  var typed: Text? = none  // This is none unless the person is choosing.
  live chosen_name = landmarks.first_where(landmark => landmark.id == chosen)?.name else ""

  <label class="picker">
    {label}
    <Combobox
      text={@typed else @chosen_name}
      options={matching(landmarks, @typed else "")}
      mode={:auto_highlight}
      no_options="No landmark has that name"
      placeholder={if @chosen_name.is_empty() { "Choose a landmark" } else { @chosen_name }}
      data-never-store=""
      on.focus={@typed = ""}
      on.input={@typed = value}
      on.blur={@typed = none}
      on.pick={
        @typed = none
        on.pick(value.id)
      }
    >
      view row(landmark) { {landmark.name} }
    </Combobox>
  </label>
}

fn matching(landmarks: [Landmark], typed: Str) -> List<Landmark> {
  var found = landmarks.filter(landmark => text_search.contains(landmark.name, typed))
  locale.sort_by(edit found, landmark => landmark.name)
  found
}
