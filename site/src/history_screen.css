/* The look would space a row by whether it has a button, and cut the time off on a phone. */
.referee { align-items: center; gap: .75rem }
.referee small { white-space: normal }
