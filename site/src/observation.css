.sentence { display: flex; align-items: center; gap: 0.5rem; max-width: 28rem }
input { flex: none; width: 4.5rem }
select { flex: 1; min-width: 0 }
