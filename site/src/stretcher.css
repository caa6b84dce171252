.controls { display: flex; flex-wrap: wrap; gap: 0.5rem }
.tick { flex: none; width: 8.5rem; padding-inline: 0.75rem; white-space: nowrap }
form { flex: 1 1 15rem; min-width: 0; display: flex; flex-direction: row; align-items: center; gap: 0.5rem; max-width: none }
form label { flex: 1; min-width: 0; padding-inline: 0.75rem }
input { text-align: right; font-weight: 600 }
.kept { font-size: 0.8125rem; font-weight: 600; text-align: end }
