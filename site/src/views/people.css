.people { display: grid; gap: 0.5rem; margin: 0; padding: 0; list-style: none; outline: none }
.people:empty { display: none }
li, form { display: flex; flex-direction: row; gap: 0.6rem; align-items: center; max-width: none }
input { flex: 1; min-width: 0 }
