// The fields for a first and a last month. Firefox and Safari have no picker for `type="month"`.
import editing { Draft }
import locale
import time
import ../../share/months { Dates, MonthOfYear, Year }

// `ongoing` labels the button that makes this month the last.
pub view DatesFields(edit dates: Draft<Dates>, ongoing: Str) {
  fn end_this_month() {
    today = locale.local_date(Clock.now()) else time.date(Clock.now())
    @dates.end_month.set(today.month)
    @dates.end_year.set(Year.of(today.year) else return)
  }

  <div class="dates-fields">
    <MonthField label="First" month={edit @dates.start_month} year={edit @dates.start_year}/>
    <MonthField label="Last" month={edit @dates.end_month} year={edit @dates.end_year}/>
    <button type="button" class="link small" on.click={end_this_month()}>{ongoing}</button>
  </div>
}

view MonthField(label: Str, edit month: Draft<MonthOfYear>, edit year: Draft<Year>) {
  <div class="month-field">
    <div>
      <label>
        "{label} month"
        <select value={edit @month} required>
          <option value="">"Choose…"</option>
          for i, name in time.month_names key i { <option value="{i + 1}">{name}</option> }
        </select>
      </label>
    </div>
    <div>
      <label>
        "{label} year" <input value={edit @year} inputmode="numeric" placeholder="YYYY" required/>
      </label>
    </div>
  </div>
}
