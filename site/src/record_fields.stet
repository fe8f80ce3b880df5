// The fields of a bird's record, for each form that has one.
import editing { Draft }
import ../../share/records { Record, Sex, Species }
import ./layout { Field }

pub view RecordFields(edit record: Draft<Record>) {
  <div class="field-grid">
    <label>
      "Species"
      <select value={edit @record.species}>
        for species in Species.all { <option value={species.name}>{species.label}</option> }
      </select>
    </label>
    <label>
      "Sex"
      <select value={edit @record.sex}>
        for sex in Sex.all { <option value={sex.name}>{sex.label}</option> }
      </select>
    </label>
    <Field label="Metal ring" value={edit @record.ring} autocomplete="off"/>
    <Field label="Banded on" type="date" value={edit @record.banded_on}/>
  </div>
  <Field label="Place" value={edit @record.place}/>
  <label>
    "Remarks"
    <textarea value={edit @record.remarks}></textarea>
  </label>
  <p class="muted">"All of these are optional. Only the team sees the place and the remarks."</p>
}
