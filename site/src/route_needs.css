.needs { display: grid; grid-template-columns: repeat(auto-fit, minmax(10rem, 1fr)); gap: 0.5rem }

label {
  display: flex; align-items: center; gap: 0.4rem; min-height: 3rem; padding-inline: 0.625rem;
  border: 1px solid var(--border); border-radius: var(--radius); background: var(--card);
  font-weight: 550; cursor: pointer;
}

label:has(:checked) { border-color: #1d5fc4; background: #1d5fc41f }
span { flex: 1; white-space: nowrap }
input:checked { background-color: #1d5fc4; border-color: #1d5fc4 }
