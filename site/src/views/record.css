/* style.css has what a result and the record share. */
header { display: flex; grid-column: 1 / -1; align-items: center; justify-content: space-between; gap: 1rem }
h2 { font-size: 1.6rem }
.parades { outline: none }
.parades > button { justify-self: end }
