/* It's drawn like the signs that hang in the mall, so she knows what to look for. */
.sign {
  display: grid; align-content: center; gap: 0.5rem; min-height: 9.5rem; padding: 1.25rem 1.5rem;
  border-radius: 0.75rem; border-inline-start: 0.75rem solid var(--sign-yellow);
  outline: none; background: var(--sign); box-shadow: 0 0.5rem 1.25rem #0003, 0 0 0 1px #fff2;
}

.sign small { color: #d5d9e0; font-size: 1rem; font-weight: 500; letter-spacing: 0 }

.sign span {
  color: var(--sign-yellow); font-size: clamp(1.875rem, 9vw, 2.625rem); font-weight: 750;
  line-height: 1.1;
}

.next { --gap: 0.625rem; padding: 0.875rem 1rem }
.walk { font-size: 1.125rem }
.expired { align-content: center; min-height: 14rem; text-align: center }

.progress { display: flex; align-items: center; gap: 1rem }
.progress p { flex: none; color: var(--muted-foreground); font-variant-numeric: tabular-nums }

.line {
  display: flex; flex: 1; align-items: center; justify-content: space-between;
  background: linear-gradient(var(--foreground) 0 0) center / 100% 3px no-repeat;
}

.line i { width: 0.75rem; height: 0.75rem; border: 2px solid var(--foreground); border-radius: 50%; background: var(--background) }
.line i:first-child { width: 1.125rem; height: 1.125rem; background: var(--sign-yellow) }
.line i:last-child { border-radius: 2px; background: var(--foreground) }
