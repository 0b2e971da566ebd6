section { outline: none }
form { display: flex; flex-direction: row; gap: 0.5rem; max-width: none }
input { flex: 1; min-width: 0 }
