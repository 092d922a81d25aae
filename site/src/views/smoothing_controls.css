h2 { display: flex; justify-content: space-between }
output { font: 600 1rem var(--font-sans) }
.slider { display: grid; grid-template-columns: 2.75rem 1fr 2.75rem; align-items: center; gap: 0.5rem }
.slider button { padding: 0 }
label { display: flex; align-items: center; gap: 0.75rem }
select { flex: 1; min-height: 2.75rem }
