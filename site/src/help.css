h2 { margin: 0; font-size: 1.5rem; outline: none }
p, li { margin: 0.5rem 0 }
ul { margin: 0; padding-left: 1.1rem }
