// What a visitor sees: what the app is for, and the form to sign in or join.
import ../../share/coverage { Opinion, Tenure }
import ../../share/months { Period, month_of }
import ./sign_in { SignInForm }
import ./track { CoverageTrack, Legend }

const example = Tenure {
  period: years(2017, 2026),
  opinions: [
    Opinion { period: years(2017, 2020), rating: 5 },
    Opinion { period: years(2020, 2021), rating: 2 },
    Opinion { period: years(2024, 2026), rating: 4 },
  ],
}

fn years(first: months.Year, last: months.Year) -> Period {
  Period { first: month_of(first, 1), last: month_of(last, 12) }
}

pub view Welcome() {
  <main>
    <div class="pitch">
      <h1>"References With Dates"</h1>
      <p class="lead">
        "See who can speak for each month of a career, and which stretches nobody can."
      </p>
      <figure aria-label="An example of a timeline">
        <CoverageTrack
          axis={example.period}
          coverage={coverage.of_history([example])}
          is_preview={true}
        />
        <Legend is_brief={true}/>
      </figure>
      <p class="muted">
        "Were you asked for a reference or a work history? Create an account with the address that we emailed, and you'll find it waiting. Candidates never see ratings or comments."
      </p>
    </div>
    <SignInForm/>
  </main>
}
