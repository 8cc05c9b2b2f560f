.day { display: grid; gap: 0.375rem }
.day > label { display: grid; grid-template-columns: 1fr 1fr; align-items: center; gap: 0.75rem }
.day select { grid-column: 2 }
.day input { width: 100% }
