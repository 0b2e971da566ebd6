.legwork { display: grid; grid-template-columns: minmax(0, 1fr); gap: 0.3rem }
.add { justify-self: start }

.fields { display: flex; flex-wrap: wrap; align-items: center; gap: 0.3rem 0.6rem }
.job { flex: 1 1 14rem; min-width: 0 }
.expected { display: flex; align-items: center; gap: 0.5rem }
.expected small { width: 5.4rem }
