.results { display: grid; gap: 1rem; align-content: start; min-width: 0 }
.results > header { display: flex; flex-wrap: wrap; align-items: center; gap: 0.5rem }
.results > header h2 { flex: 100 0 auto; margin: 0; font-size: 1.4rem }
.results > header input { flex: 1 1 14rem; width: 0 }
.results > header select { width: auto }
