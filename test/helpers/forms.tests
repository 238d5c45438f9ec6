// Fills in the page's forms.
import test_tabs { BrowserTab }
import server/scenarios { checkpoint }
import ./emails { mailed_code }

pub fn join_by_form(tab: BrowserTab, name: Str) {
  tab.click("Create an account")
  tab.type("Email", "{name}@example.com")
  tab.type("Name", name)
  tab.type("Password", "a-password")
  since = checkpoint()
  tab.click("Join")
  tab.type("Code", mailed_code(name, since))
  tab.click("Join")
}

pub fn sign_in_by_form(tab: BrowserTab, name: Str, password: Str) {
  tab.type("Email", "{name}@example.com")
  tab.type("Password", password)
  tab.click("Sign in")
}

// Takes months as in "March 2021".
pub fn type_dates(tab: BrowserTab, start: Str, end: Str) {
  for (label, typed) in [("First", start), ("Last", end)] {
    (month, year) = typed.cut(' ')
    tab.type("{label} month", month)
    tab.type("{label} year", year else "")
  }
}

pub fn begin_position(tab: BrowserTab, employer: Str, start: Str, end: Str) {
  tab.click("Add a position")
  tab.type("Employer", employer)
  tab.type("Job title", "Designer")
  type_dates(tab, start, end)
}
