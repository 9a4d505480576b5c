.pin-form { display: grid; gap: .6rem; max-width: none }
.pin-form input { flex: 1; width: 7rem }
.suggestions { display: flex; flex-wrap: wrap; gap: .5rem }
.suggestions > .primary { flex: 1 }
