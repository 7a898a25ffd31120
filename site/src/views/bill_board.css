.bills { display: grid; grid-template-columns: repeat(auto-fill, minmax(min(20rem, 100%), 1fr)); gap: 1rem }

.bill {
  display: flex;
  flex-direction: column;
  gap: 0.75rem;
  padding: 1rem;
  border: 1px solid var(--border);
  border-top: 4px solid var(--primary);
  border-radius: 0.3rem 0.3rem 0.75rem 0.75rem;
  background: var(--card);
}

.bill > header { display: flex; gap: 0.5rem; align-items: center; justify-content: space-between; margin: 0 }
h2 { font-size: 1.25rem; overflow-wrap: anywhere }

/* The list fills its bill, so that a charge can be dropped anywhere on it. */
.charges { flex: 1; min-height: 4rem; align-content: start }

.charges.is-empty::before {
  content: "Drop a charge here";
  padding: 1.25rem;
  border: 1px dashed var(--input);
  border-radius: 0.5rem;
  color: var(--muted-foreground);
  text-align: center;
}
