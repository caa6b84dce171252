.controls { display: flex; flex-wrap: wrap; gap: 0.5rem }
form { flex: 1 1 15rem; min-width: 0; display: flex; flex-direction: row; align-items: center; gap: 0.5rem; max-width: none }
.controls :global(input) { text-align: right; font-weight: 600 }
.kept { font-size: 0.8125rem; font-weight: 600; text-align: end }
