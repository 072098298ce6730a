.parade { display: flex; flex-wrap: wrap; justify-content: center; gap: 0.3rem; font-size: 1.6rem }
h2 { margin: 0.7rem 0; font-size: 1.7rem; text-align: center }
p { margin: 0.6rem 0; text-align: center }
footer { display: flex; justify-content: center; gap: 0.6rem; margin-top: 0.7rem }
