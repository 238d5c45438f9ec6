.dates-fields { display: grid; grid-template-columns: repeat(auto-fit, minmax(13rem, 1fr)); gap: .5rem 1.25rem }
.dates-fields > button { grid-column: 1 / -1; justify-self: end }
.month-field { display: grid; grid-template-columns: minmax(0, 3fr) minmax(0, 2fr); gap: .5rem }
