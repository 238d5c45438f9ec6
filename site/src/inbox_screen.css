li { align-items: center }
a { font-size: 1rem; font-weight: 600; text-decoration: none }
a:hover { text-decoration: underline }
