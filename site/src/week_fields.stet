// The fields in which staff enter a passage's hours.
import editing { Draft }
import ../../share/hours { Day, Days, Hours, Week }
import ./layout { Field }

pub view WeekFields(edit week: Draft<Week>) {
  // Most weeks differ on just a day or two, so each day starts with the hours that it had.
  fn fill_in_days() {
    if not @week.by_day.monday.text().is_empty() { return }
    usual: Day = match (@week.every_day.opens.value(), @week.every_day.closes.value()) {
      (some(opens), some(closes)) => :open(Hours { opens, closes })
      else => :all_day
    }

    @week.by_day.set(Days.all_alike(usual))
  }

  <fieldset>
    <legend>"Hours"</legend>
    <label><input type="radio" value="always_open" checked={edit @week}/> "Always open"</label>
    <label><input type="radio" value="every_day" checked={edit @week}/> "The same every day"</label>
    <label>
      <input type="radio" value="by_day" checked={edit @week} on.change={fill_in_days()}/>
      "Different by day"
    </label>
  </fieldset>
  if @week.every_day.is_on() {
    <div class="pair">
      <Field label="Opens at" type="time" value={edit @week.every_day.opens} required/>
      <Field label="Closes at" type="time" value={edit @week.every_day.closes} required/>
    </div>
  }
  if @week.by_day.is_on() {
    <DayFields name="Monday" day={edit @week.by_day.monday}/>
    <DayFields name="Tuesday" day={edit @week.by_day.tuesday}/>
    <DayFields name="Wednesday" day={edit @week.by_day.wednesday}/>
    <DayFields name="Thursday" day={edit @week.by_day.thursday}/>
    <DayFields name="Friday" day={edit @week.by_day.friday}/>
    <DayFields name="Saturday" day={edit @week.by_day.saturday}/>
    <DayFields name="Sunday" day={edit @week.by_day.sunday}/>
    <small class="muted">
      "Hours that run past midnight belong to the day on which they open."
    </small>
  }
}

view DayFields(name: Str, edit day: Draft<Day>) {
  <div class="day">
    <label>
      {name}
      <select value={edit @day}>
        <option value="open">"Open between"</option>
        <option value="all_day">"Open all day"</option>
        <option value="closed">"Closed"</option>
      </select>
    </label>
    if @day.open.is_on() {
      <div class="pair">
        <div>
          <input aria-label="{name} opens at" type="time" value={edit @day.open.opens} required/>
        </div>
        <div>
          <input aria-label="{name} closes at" type="time" value={edit @day.open.closes} required/>
        </div>
      </div>
    }
  </div>
}
