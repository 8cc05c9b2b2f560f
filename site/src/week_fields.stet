// The fields in which staff enter a passage's hours.
import editing { Draft }
import ../../share/hours { Hours, Week }
import ./layout { Field }

pub view WeekFields(edit week: Draft<Week>) {
  <fieldset>
    <legend>"Hours"</legend>
    <label><input type="radio" value="always_open" checked={edit @week}/> "Always open"</label>
    <label><input type="radio" value="every_day" checked={edit @week}/> "The same every day"</label>
  </fieldset>
  if @week.every_day.is_on() {
    <div class="pair">
      <Field label="Opens at" type="time" value={edit @week.every_day.opens} required/>
      <Field label="Closes at" type="time" value={edit @week.every_day.closes} required/>
    </div>
  }
}
