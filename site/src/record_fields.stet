// A bird's record, as the fields of a form and as a line of text.
import editing { Draft }
import locale
import time
import ../../share/records { Record, Sex, Species }
import ./layout { Field }

pub view RecordFields(edit record: Draft<Record>) {
  <div class="field-grid">
    <label>
      "Species"
      <select value={edit @record.species}>
        for species in Species.all { <option value={species.name}>{species.label}</option> }
      </select>
    </label>
    <label>
      "Sex"
      <select value={edit @record.sex}>
        for sex in Sex.all { <option value={sex.name}>{sex.label}</option> }
      </select>
    </label>
    <Field label="Metal ring" value={edit @record.ring} autocomplete="off"/>
    <Field label="Banded on" type="date" value={edit @record.banded_on}/>
  </div>
  <Field label="Place" value={edit @record.place}/>
  <label>
    "Remarks"
    <textarea value={edit @record.remarks}></textarea>
  </label>
  <p class="muted">"All of these are optional. Only the team sees the place and the remarks."</p>
}

// Leaves out whatever isn't known.
pub fn details(sex: Sex, ring: Str?, banded_on: time.Date?, place: Str) -> Text {
  var parts = List<Text>()
  if sex != :unknown { parts.push(sex.label) }
  if ring is some(number) { parts.push("Ring {number}") }
  if banded_on is some(day) { parts.push("Banded {locale.date(day)}") }
  if not place.is_blank() { parts.push(place) }
  parts.join(" · ")
}
